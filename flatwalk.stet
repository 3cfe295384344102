// Tunes a random walk by the Wang-Landau method, so that it spends its time evenly across common
// and rare kinds of state. The caller owns the states and the random numbers. This package sees
// only each state's bin, which can be any type that a Map can use as a key.
//
// This file lists what users can import. `Tuner` is in the parts below, starting with tuner.stet.

pub module

must only panic explicitly

part tuner, tuner_answers, tuner_terms, saved_tuner, save_checks
part proofs/tuning, proofs/calls_on_saves, proofs/consistent_saves, proofs/twins

import bytes { Anywhere, Bytes }
import ./final_run
import ./pooling
import ./rules/acceptance
import ./rules/envelope
import ./rules/evenness { Histogram }
import ./rules/frozen
import ./rules/guards
import ./rules/packing
import ./rules/penalties { Penalty }
import ./rules/shares
import ./rules/tours { Tours }

pub type CannotPool = pooling.CannotPool
pub type Estimate = shares.Estimate
pub type FinalRun<Bin: Key + Copy + Owned> = final_run.FinalRun<Bin>
pub type InvalidProposal = acceptance.InvalidProposal
pub type InvalidSave = envelope.InvalidSave
pub type Percent = evenness.Percent
pub type Pool<Bin: Key + Copy + Owned> = pooling.Pool<Bin>
pub type PooledEstimate = pooling.PooledEstimate
pub type PoolingFault = pooling.PoolingFault
pub type WeightNotFinite = frozen.WeightNotFinite
pub type Weights<Bin: Key + Copy + Owned> = frozen.Weights<Bin>

pub type Step = F64 where 0.0 < it <= 1.0

pub data Options {
  // To pass the evenness test, each known bin needs this percentage of the mean visits.
  evenness_percent: Percent = 80,
  // It also needs this many visits, or 1 / step if that's more.
  min_visits: Size = 100,
  // Tuning isn't settled above this step. Expect 1 / final_step proposals for each bin, or more.
  final_step: Step = 1e-4,
}
