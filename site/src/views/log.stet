// The news of the run, with what has just happened at the top.
import icons { Icon }
import ../rules/calendar
import ../rules/news { Topic }
import ../session
import ./focus
import ./switch { Switch }

pub view ShiftLog() {
  task show_what_stopped_the_clock {
    restart on session.news_stops

    Window.scroll("log-lines", 0, 0)
  }

  <section class="panel" id="log">
    <header>
      <h2>"Log"</h2>
      <Switch
        text="Pause for news"
        is_on={session.pauses_for_news}
        on.switch={session.set_pauses_for_news(value)}
      />
    </header>
    <div class="scroller" id="log-lines" role="log" tabindex="0" aria-label="Log">
      if session.news_items.is_empty() { <Welcome/> }
      for i, item in session.news_items key session.news_items.size - i {
        <div class="item {item.topic.name}" class.fresh={item.hour == session.hour}>
          <TopicIcon topic={item.topic}/>
          <p>{item.text}</p>
          <small>{calendar.stamp(item.hour)}</small>
          if item.points_at is some((well, suspect)) {
            <button
              class="small"
              disabled={not item.is_open_lead(session.run)}
              on.click={
                session.heed(item)
                focus.pass_on(event, "log-lines")
              }
            >
              "Suspect {well.label}'s {suspect.name}"
            </button>
          }
        </div>
      }
    </div>
  </section>
}

view Welcome() {
  <div class="welcome">
    <p>"Sell all the oil you can in four weeks, without overloading the gas or water handling."</p>
    <p>
      "The meters only see the wells' combined flow, and the tests you've been handed are days old. Send a well to the tank, apply the advice, and press Run. Or switch both to Auto, and step in when you know better."
    </p>
  </div>
}

view TopicIcon(topic: Topic) {
  <Icon
    name={match topic {
      :result => icons.flask_conical
      :lost_test => icons.flask_conical_off
      :overload | :overload_warning => icons.triangle_alert
      :maintenance => icons.wrench
      :deck_report => icons.hard_hat
    }}
  />
}
