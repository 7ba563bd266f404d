// What a borrower has been told about their bookings.
import ../../share/days { full_text }
import ../../src/inbox
import ./layout { Shell }

view MessagesScreen() at "/messages" in Shell {
  live messages = await Server.inbox.list()

  <title>"Messages"</title>
  <header class="row">
    <h1>"Messages"</h1>
    if @messages.first() is some(newest) and newest.is_new {
      <button class="end" on.click={await Server.inbox.mark_read(newest.id)}>
        "Mark all as read"
      </button>
    }
  </header>
  if @messages.is_empty() {
    <p class="inset">
      "If anything happens to one of your bookings, we'll tell you here and by email."
    </p>
  }
  <ul class="list">
    for message in @messages {
      <li>
        <div>
          <p class="message">
            <a href="/bookings/{message.booking}">"Booking B{message.booking}"</a>
            ": {message.text}"
          </p>
          <small>{full_text(message.day)}</small>
        </div>
        if message.is_new { <span class="badge primary">"New"</span> }
      </li>
    }
  </ul>
}
