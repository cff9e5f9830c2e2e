// Hands a mail about a circle to the relay. What it says is written elsewhere, from the State,
// which has no email addresses.
import error { Error }
import smtp
import server/mail
import ./mail_settings
import ./state { database }

// Where a mail's link leads.
pub type Screen = home | lead

pub data Mail {
  account_id: Text,
  circle_name: Text,
  subject: Text,
  paragraphs: List<Text>,
  screen: Screen = :home,
  can_be_turned_off: Bool = false,
}

// Makes one try. `is_still_true` is asked at the last moment, since a relay may be slow to start.
pub fn send(written: Mail, is_still_true: fn() -> Bool fails Error) {
  // Nobody is copied, so a mail's headers show no other person's address.
  claim before mail.try_send_smtp_if(_, _, sent, _, _, _) {
    sent.to.size == 1 and sent.cc.is_empty() and sent.bcc.is_empty() and sent.reply_to.is_empty()
  }

  mailer = mail_settings.mailer()
  message = smtp.Mail {
    sender: smtp.Mailbox { name: "", address: mailer.sender },
    to: [smtp.Mailbox { name: "", address: address_of(written.account_id) }],
    subject: on_one_line("{written.circle_name}: {written.subject}"),
    text: text_of(written, mail_settings.site_url()),
  }

  // A refusal is tried again too, since a full mailbox or a spent quota may be worded as one.
  match mail.try_send_smtp_if(mailer.relay, "", message, confirm: () => is_still_true()) {
    :done(_) => {}
    :give_up(e, _) | :retry(e) | :busy(e) | :outcome_unknown(e) => fail e
  }
}

fn address_of(account_id: Str) -> smtp.Address {
  member = database.members().get(account_id) else panic("a household's account exists")
  smtp.Address.parse_international(member.name)
    else fail error.new(500, "mail: an account's address isn't one that mail can go to")
}

// A name may hold a line break, which a subject can't.
fn on_one_line(text: Str) -> Text {
  var line = ""
  for char in text.chars {
    line.push_char(if char < ' ' or char == '\u{7f}' { ' ' } else { char })
  }

  line
}

fn text_of(written: Mail, site_url: Href) -> Text {
  link: Href = match written.screen {
    :home => "{site_url}/"
    :lead => "{site_url}/lead"
  }

  text = "{written.paragraphs.join("\n\n")}\n\nOpen the app: {link}\n"
  if not written.can_be_turned_off { return text }
  account: Href = "{site_url}/account"
  "{text}\nYou can turn off these reminders and corrections under Your account: {account}\n"
}
