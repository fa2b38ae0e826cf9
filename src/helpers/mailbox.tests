// Reading the mail that a scene sends, and holding it up.
import server/scenarios { Checkpoint, becomes_true, checkpoint, set_peer, wait }

// The text of each mail to them.
pub fn mails_to(name: Str, since: Checkpoint) -> List<Text> {
  since.outgoing_calls("MAIL {name}").map(sent => sent.body)
}

pub fn first_lines(mails: [Text]) -> List<Text> { mails.map(mail => Text(mail.lines()[0])) }

// Returns the code in the newest mail to them, which starts with that or with a link that ends in
// it.
pub fn mailed_code(name: Str, since: Checkpoint) -> Text {
  address = "{name.lower_ascii()}@example.com"
  expect becomes_true(20s, () => not mails_to(address, since).is_empty())
  line = copy first_lines(mails_to(address, since)).last() else never
  Text(line.cut('#').1 else line)
}

pub fn hold_mail() { set_peer("smtp", :down) }

// Has the relay recover, and waits until every held mail has been tried again. Returns the moment
// of its recovery.
pub fn let_mail_through(after: Duration = 1m) -> Checkpoint {
  wait(after)
  since = checkpoint()
  set_peer("smtp", :ok)
  wait(15m)
  since
}
