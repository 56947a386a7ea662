// Tunes a mail filter. It runs the filter on sample messages and counts what each check does, has
// the filter reordered, and then measures the new one on the same messages.

import checkorder { Check, Condition, Counts }
import random

data Message { is_known_sender: Bool, link_count: Int, has_spam_words: Bool, attachment: Text? }

// The cost stands in for a timer's microseconds, so that every run prints the same.
table Test        | cost: F64 {
  spam_words      | 40.0
  many_links      | 6.0
  has_attachment  | 3.0
  risky_extension | 1.0
  known_sender    | 2.0
}

fn Test.passes(self, message: Message) -> Bool {
  match self {
    :spam_words => message.has_spam_words
    :many_links => message.link_count > 5
    :has_attachment => message.attachment is not none
    :risky_extension => (message.attachment else panic("its guard was skipped")).ends_with(".exe")
    :known_sender => message.is_known_sender
  }
}

fn sample_messages() -> List<Message> {
  var rng = random.new(7), messages = List<Message>()
  for _ in 0..10_000 {
    file: Text = if rng.below(2) == 0 { "invoice.exe" } else { "photo.jpg" }
    messages.push(Message {
      is_known_sender: rng.below(10) < 7,
      link_count: rng.below(10),
      has_spam_words: rng.below(10) == 0,
      attachment: if rng.below(4) == 0 { file } else { none },
    })
  }

  messages
}

// Prints how a filter does, and returns the counts for each check that it ran.
fn try_out(filter: Condition, messages: [Message]) -> Map<Text, Counts> {
  var counts = Map<Text, Counts>(), spent = 0.0, flagged = 0
  for message in messages {
    is_spam = filter.evaluate(name => {
      known = Test.from_name(name) else panic("the filter only names tests")
      passed = known.passes(message)
      counts.get_or_insert(name, Counts {}).record(passed, known.cost)
      spent += known.cost
      passed
    })

    if is_spam { flagged += 1 }
  }

  Console.print("{filter}")
  Console.print("  flags {flagged} messages, at {(spent / F64(messages.size)).to_fixed(1)} us each")
  counts
}

fn main() {
  filter: Condition = :all([
    :any([
      :check("spam_words"),
      :all([:check("has_attachment"), :check("risky_extension")]),
      :check("many_links"),
    ]),
    :negated(:check("known_sender")),
  ])

  messages = sample_messages()
  checks = try_out(filter, messages).map((name, counts) => {
    check = Check.recorded(name, counts)
    if name == "risky_extension" { check.guarded_by("has_attachment") } else { check }
  })

  plan = checkorder.reorder(filter, checks)
  Console.print("Reordering should save {plan.saving().to_fixed(1)} us on each message.")
  _ = try_out(plan.tree, messages)
}
