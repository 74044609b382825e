// Short ways to call `refill_mail` in an example. Every character is 1 wide.

import reflow

const usual_width = 30

pub fn refilled(text: Str, width: Int = usual_width, short_limit: Int = 0) -> List<Text> {
  reflow.refill_mail(text, width, _ => 1, short_limit: short_limit)
}

pub fn quoted(text: Str, width: Int = usual_width, short_limit: Int = 0) -> List<Text> {
  reflow.refill_mail(text, width, _ => 1, as_reply: true, short_limit: short_limit)
}

pub fn justified(text: Str, width: Int = usual_width, short_limit: Int = 0) -> List<Text> {
  reflow.refill_mail(text, width, _ => 1, justify: true, short_limit: short_limit)
}
