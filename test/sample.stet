// The files in sample/, for the scripts here and the tests in src/.

pub const sample_trace: Str = embed "../sample/trace.csv"
pub const sample_powers: Str = embed "../sample/power.csv"
