// Reads back what a volunteer is mailed in a scene.
import server/scenarios { Checkpoint, checkpoint, last_as_reply, set_peer, wait }

// The first line of each mail that they've been sent.
pub fn news_for(name: Str, since: Checkpoint) -> List<Text> {
  wait(10s)
  since.outgoing_calls("MAIL {name}@example.com")
    .map(call => Text(last_as_reply([call]).body.lines()[0]))
}

pub fn news_once_mail_is_back(name: Str) -> List<Text> {
  wait(10s)
  since = checkpoint()
  set_peer("smtp", :ok)
  wait(15m)
  news_for(name, since)
}
