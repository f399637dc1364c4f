// Scores how much better two curves explain a sample than one population does.
import math { tau }
import ./histogram { Bin, count_fibers }
import ./mixture { sum_over_fibers }
import ./sample { Sample }

// How much the Bayesian information criterion has to favor two curves. 10 is "very strong
// evidence".
pub const min_evidence = 10.0

pub fn evidence_for(fit: mixture.Fit, sample: Sample) -> F64 {
  gain = fit.log_likelihood - one_population_log_likelihood(sample.bins, sample.min_spread())
  evidence_from(gain, sample.binned_fibers)
}

// `gain` is how much the log-likelihood of two curves exceeds that of one population.
pub fn evidence_from(gain: F64, fibers: Int) -> F64 {
  extra_parameters = 3.0
  2.0 * gain - extra_parameters * F64(fibers).ln()
}

// How well one population can explain the sample. A single coat is often lopsided, and two curves
// fit that far better than one bell curve does, so they have to beat a log-normal curve too.
fn one_population_log_likelihood(bins: [Bin], min_spread: F64) -> F64 {
  bell = mixture.fit_one(bins, min_spread)
  as_bell = sum_over_fibers(bins, width => bell.log_height(width))
  max(as_bell, log_normal_log_likelihood(bins))
}

fn log_normal_log_likelihood(bins: [Bin]) -> F64 {
  logs = mixture.fit_one(bins.map(bin => Bin { ..bin, width: bin.width.ln() }), min_spread: 0.0)
  -F64(count_fibers(bins)) * (logs.mean + (logs.spread * tau.sqrt()).ln() + 0.5)
}
