<!doctype html>
<html lang="en">
<head>
  <meta charset="utf-8">
  <meta name="viewport" content="width=device-width, initial-scale=1">
  <meta name="description" content="Run an offshore platform whose eight aging wells share one test tank, and see what your outdated estimates cost.">
  <meta name="theme-color" content="#08111d">
  <link rel="icon" href="/icon.svg">
  <title>Which Well to Open</title>
  %SCRIPTS%
  %STYLES%
</head>
<body></body>
</html>
