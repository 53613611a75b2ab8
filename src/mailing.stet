// Sends one mail to someone who has an account. Call this from a job, which is tried again if it
// fails.
import error
import smtp
import server/jobs
import server/mail
import ./mail_settings { Mailer }
import ./state { database }

// For a queue of such jobs. A relay may be down for days, or refuse a mail for a while, so each job
// has to end itself once its mail is no longer needed.
pub const until_sent: jobs.Options = jobs.Options { give_up: :not_ever }

pub fn send(mailer: Mailer, user_id: Str, subject: Str, text: Str) {
  member = database.members().get(user_id) else return
  if member.disabled { return }
  address = smtp.Address.parse_international(member.name)
    else fail jobs.give_up(error.other("the address can't be read"))

  message = smtp.Mail {
    sender: smtp.Mailbox { name: "The library boat", address: mailer.sender },
    to: [smtp.Mailbox { name: "", address }],
    subject,
    text,
  }

  with mail.Transport = mailer.relay { jobs.require_sent(mail.try_send("", message)) }
}
