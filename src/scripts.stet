// Scripted partner apps.
import ./policy { Millis, Time }

// An app accepts or refuses a notification after this long, or never answers.
pub type Reply = accept(Millis) | refuse(Millis) | stall

pub type Replies = List<Reply> where it.size > 0, "must have a reply"

// From this time on, the app gives these replies in turn, and then starts over.
pub data Phase { from_ms: Millis = 0, replies: Replies }

pub type Script = List<Phase>
  where it.size > 0 and it[0].from_ms == 0, "must begin with a phase from 0",
    every i in 1..it.size { it[i - 1].from_ms < it[i].from_ms },
    "must have its phases in order of time"

pub type App { script: Script, phase: Size = 0, calls_in_phase: Size = 0 }

pub fn App.new(script: Script) -> App { App { script } }

// Returns the reply to a call that's made now.
pub fn App.answer(edit self, now: Time) -> Reply {
  while @script.get(@phase + 1) is some(next) and next.from_ms <= now {
    @phase += 1
    @calls_in_phase = 0
  }

  replies = @script[@phase].replies
  @calls_in_phase += 1
  replies[(@calls_in_phase - 1) % replies.size]
}

test "an app goes round the replies of its current phase" {
  var app = App.new([
    Phase { replies: [:accept(1), :refuse(2)] },
    Phase { from_ms: 100, replies: [:stall] },
    Phase { from_ms: 200, replies: [:accept(3), :accept(4)] },
  ])
  expect [0, 1, 99, 200, 201].map(now => app.answer(now))
    == [:accept(1), :refuse(2), :accept(1), :accept(3), :accept(4)]
}
