// Sends each message by email too, since a borrower may not sign in again before they collect.
import json { Json }
import smtp
import server/backend { Tx }
import server/jobs
import server/mail
import ./mail_settings
import ./state { Message, database }

data Letter { user_id: Text, booking: Int, text: Text }

Letter is Json { is_saved = true }

data Letters {}

Letters is jobs.Queue {
  name = "letters"
  Value = Letter
}

pub fn queue(edit tx: Tx, user_id: Str, message: Message) {
  Letters {}.add(edit tx, user_id, Letter { user_id, booking: message.booking, text: message.text })
}

// This goes on until the server stops.
pub fn send_queued() { Letters {}.run_calls(database, :one_peer, job => send(job)) }

fn send(job: jobs.Job<Letter>) {
  letter = job.value
  member = database.members().get(letter.user_id) else return
  if member.disabled { return }
  address = smtp.Address.parse_international(member.name) else return

  mailer = mail_settings.mailer()
  link: Href = "{mail_settings.site_url()}/bookings/{letter.booking}"
  email = smtp.Mail {
    sender: smtp.Mailbox { name: "Patch Test Device Library", address: mailer.sender },
    to: [smtp.Mailbox { name: "", address }],
    subject: "Your booking B{letter.booking}",
    text: "{letter.text}\n\n{link}\n",
  }

  with mail.Transport = mailer.relay {
    jobs.require_sent(mail.try_send(job.idempotency_key, email))
  }
}
