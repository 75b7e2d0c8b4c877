// Takes a span's text to the counter, a chunk at a time. On the way it may go through a divider,
// and then through a joiner. Each of those can hold a little back until the next chunk.
import ./counter { Counter }
import ./divider { Divider }
import ./joiner { Joiner }
import ./shards { sent }

pub type Pipeline = direct | divided(Divider) | joined(Joiner) | both(Divider, Joiner)

pub fn Pipeline.add(edit self, chunk: [u8], edit counter: Counter) {
  claim sent(none) == counter.gone(none) - (old counter).gone(none)

  match edit self {
    :direct => counter.add(chunk)
    :divided(divider) => {
      divider.add(chunk)
      counter.add_divided(divider.passed(), divider.ends)
    }
    :joined(joiner) => {
      joiner.add(chunk, [])
      counter.add(joiner.passed)
    }
    :both(divider, joiner) => {
      divider.add(chunk)
      joiner.add(divider.passed(), divider.ends)
      counter.add_divided(joiner.passed, joiner.ends)
    }
  }
}

// Passes on what's still held back.
pub fn Pipeline.finish(edit self, edit counter: Counter) {
  claim sent(none) == counter.gone(none) - (old counter).gone(none)

  match edit self {
    :direct => {}
    :divided(divider) => {
      divider.finish()
      counter.add_divided(divider.passed(), divider.ends)
    }
    :joined(joiner) => {
      joiner.finish()
      counter.add(joiner.passed)
    }
    :both(divider, joiner) => {
      divider.finish()
      joiner.add(divider.passed(), divider.ends)
      counter.add_divided(joiner.passed, joiner.ends)
      joiner.finish()
      counter.add(joiner.passed)
    }
  }
}

// Returns false if it kept any bytes that aren't UTF-8 from the counter, which would have noticed.
pub fn Pipeline.took_only_utf8(self) -> Bool {
  match self {
    :direct | :joined(_) => true
    :divided(divider) | :both(divider, _) => divider.took_only_utf8()
  }
}
