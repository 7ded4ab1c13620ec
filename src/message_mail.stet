// The mail that tells someone that a message is waiting. A job holds only their id, and the mail
// goes after the message is saved, so a failure here can't hold a message up.
import error
import smtp
import server/backend { Tx }
import server/jobs
import server/mail
import ./account_mail
import ./mail_settings { Mailer }
import ./state { database, State }

data MailQueue {}
MailQueue is jobs.Queue { name = "message_notices" }  // Waiting mail is saved under this name.

const quiet_time = 5m

// One that's still to go stands for this message too, so an outage doesn't end in a burst of mail.
pub fn notify(db: State, edit tx: Tx, to: Str) {
  if db.mailed_at.get(to) is some(last) and tx.now < last + quiet_time { return }
  if MailQueue {}.count_for(tx, to) == 0 {
    MailQueue {}.add(edit tx, to, to)
  } else {
    MailQueue {}.retry_now_for(edit tx, to)
  }
}

// Sends them until the server stops. With `:exact`, one person's failures never delay another's.
pub fn send_queued() {
  // `account_mail.send_links` logs why mail can't be sent.
  (mailer, site_url) = account_mail.read_settings() catch _ { return }
  MailQueue {}.run(database, :exact, job => send_mail(mailer, site_url, job), record_mail)
}

// Returns false if they've been disabled since.
fn send_mail(mailer: Mailer, site_url: Href, job: jobs.Job<Text>) -> Bool {
  member = database.members().get(job.value) else return false
  if member.disabled { return false }

  address =
    smtp.Address.parse_international(member.name) else fail jobs.give_up(error.other("bad address"))
  link: Href = "{site_url}/"
  email = smtp.Mail {
    sender: smtp.Mailbox { name: "", address: mailer.sender },
    to: [smtp.Mailbox { name: "", address }],
    subject: "A message is waiting for you",
    text: "{link}\n\nOpen that link to read her message.\n",
  }

  jobs.require_sent(mail.try_send_smtp(mailer.relay, job.idempotency_key, email))
  true
}

fn record_mail(edit db: State, edit tx: Tx, to: Text, is_sent: Bool) {
  if is_sent { db.mailed_at.put(to, tx.now) }
}
