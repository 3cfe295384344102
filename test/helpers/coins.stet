// README.md's walk over coins, which turns one over at a time. A state has one bit for each coin,
// and its bin is the number of heads.
import flatwalk { FinalRun, Tuner }
import random

pub data Walk { coin_count: Int, rng: random.Rng, coins: u64 = 0 }

// A state that the walk could move to, and the random number that decides whether it does.
pub data Move { coins: u64, random: F64 }

pub fn Move.heads(self) -> Int { @coins.count_ones() }

// It starts with no heads.
pub fn Walk.new(coin_count: Int, seed: Int) -> Walk { Walk { coin_count, rng: random.new(seed) } }

pub fn Walk.draw_move(edit self) -> Move {
  coins = @coins ^ (1 << @rng.below(@coin_count))
  Move { coins, random: @rng.float() }
}

pub fn Walk.make(edit self, move: Move) { @coins = move.coins }

pub fn Walk.propose_to_tuner(edit self, edit tuner: Tuner<Int>) {
  move = @draw_move()
  if tuner.propose(move.heads(), move.random) { @make(move) }
}

pub fn Walk.propose_to_run(edit self, edit run: FinalRun<Int>) {
  move = @draw_move()
  if run.propose(move.heads(), move.random) { @make(move) }
}

// Tosses all the coins afresh, as a forced move.
pub fn Walk.restart(edit self, edit tuner: Tuner<Int>) {
  move = Move { coins: u64(@rng.below(1 << @coin_count)), random: @rng.float() }
  if tuner.propose(move.heads(), move.random, F64.infinity()) { @make(move) }
}

// Stops once the tuner is settled, or has had `budget` more proposals.
pub fn Walk.tune(edit self, edit tuner: Tuner<Int>, budget: Int) {
  for _ in 0..budget {
    if tuner.is_settled() { return }
    @propose_to_tuner(edit tuner)
  }
}
