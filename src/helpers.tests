// Short ways to write values in tests.
import time { Date }
import ./fraction { Fraction }

pub fn day(text: Str) -> Date { Date.parse(text) else panic("a test has a bad date") }

pub fn number(text: Str) -> Fraction { Fraction.parse(text) else panic("a test has a bad number") }
