// The bag of tokens. A seed settles everything in it, so two people can knit from the same bag.
import random
import ./motifs { Pattern }

pub const handful = 5
pub const snag_count = 7

// With the snags, that's 16 handfuls. A cable is two stitches wide, so the bag fills the sweater
// exactly, and every turn that's spent on a lifeline leaves part of it plain.
table supply(yarn: Pattern) -> Int {
  :heart => 19
  :star  => 16
  :rope  => 10
  :fir   => 15
  :gull  => 13
}

// Each count of open loops from 1 to 9 divides this, so that a snag favors none of them.
const rolls = 2520

// A piece of yarn is known by the pattern that it makes. A snag's roll picks the loop it lands on.
pub type Token = yarn(Pattern) | snag(roll: u16)

// The most loops that a token can fill.
pub spec fn width(token: Token) -> Int {
  if token == :yarn(:rope) { 2 } else { 1 }
}

pub fn shuffled(seed: Int) -> List<Token> {
  claim result.size == 80 and result.sum(width) == 90

  var rng = random.new(seed), tokens = List<Token>()
  for done, yarn in Pattern.all {
    invariant tokens.size == Pattern.all[..done].sum(supply)
    invariant tokens.sum(width)
      == Pattern.all[..done].sum(each => supply(each) * width(:yarn(each)))

    tokens.grow_by(supply(yarn), :yarn(yarn))
  }

  for added in 0..snag_count {
    invariant tokens.size == 73 + added
    invariant tokens.sum(width) == 83 + added

    tokens.push(:snag(u16(rng.below(rolls))))
  }

  rng.shuffle(edit tokens)
  tokens
}

pub fn count_snags(tokens: [Token]) -> Int { tokens.count(token => token is :snag(_)) }

// The chance, from 0 to 1, that the next handful has at least one snag.
pub fn snag_chance(tokens: [Token]) -> F64 {
  safe = tokens.size - count_snags(tokens)
  var all_safe = 1.0
  for drawn in 0..min(handful, tokens.size) {
    all_safe *= F64(max(safe - drawn, 0)) / F64(tokens.size - drawn)
  }

  1.0 - all_safe
}
