// Messages on their way between numbered offices, for the tests of reconcile and exchange.
import random { Rng }
import ./message { Message }

pub data Letter { from: Size, to: Size, contents: List<u8> }

pub fn Letter.message(self) -> Message {
  message.decode(@contents) else panic("a message reads back")
}

pub data Mail { letters: List<Letter> = [] }

pub fn Mail.is_empty(self) -> Bool { @letters.is_empty() }

pub fn Mail.post(edit self, from: Size, to: Size, messages: [List<u8>]) {
  for contents in messages { @letters.push(Letter { from, to, contents }) }
}

pub fn Mail.reply(edit self, letter: Letter, messages: [List<u8>]) {
  @post(letter.to, letter.from, messages)
}

// Any letter may be the next to arrive.
pub fn Mail.take_any(edit self, edit rng: Rng) -> Letter {
  @letters.swap_remove(rng.below(@letters.size))
}

pub fn Mail.repeat(edit self, take letter: Letter) { @letters.push(letter) }

pub fn Mail.lose_last(edit self) { _ = @letters.pop() }
