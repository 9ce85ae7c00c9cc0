/* A finger that goes sideways is the slider's, and never scrolls as well. */
input { touch-action: pan-y; }
