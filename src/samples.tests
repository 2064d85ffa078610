// Helpers that several modules' tests share.
import time { YearMonth }

pub const january = YearMonth { year: 2026, month: 1 }
pub const february = YearMonth { year: 2026, month: 2 }
pub const march = YearMonth { year: 2026, month: 3 }
pub const april = YearMonth { year: 2026, month: 4 }
