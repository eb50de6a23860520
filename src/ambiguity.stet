// Finds the matters that a handbook settles in more than one way.
import ./agreement { Basis }
import ./rule { Reading, Rule }

// The report's figures follow `assumed`, which takes precedence on its topic.
pub data Ambiguity { assumed: Reading, other: Reading }

// The first of these on each topic is assumed.
pub fn by_precedence(readings: [Reading]) -> List<Reading> {
  readings.filter(reading => not reading.is_vague) + readings.filter(reading => reading.is_vague)
}

pub fn find(readings: [Reading]) -> List<Ambiguity> {
  // Each reading agrees with the one that's assumed, or else with one that's reported.
  claim every reading in readings {
    Basis(readings).agree(first_on_topic(by_precedence(readings), reading.rule).rule, reading.rule)
      or any found in result { Basis(readings).agree(found.other.rule, reading.rule) }
  }

  // There are no false alarms.
  claim every found in result {
    readings.has(found.other)
      and found.assumed == first_on_topic(by_precedence(readings), found.other.rule)
      and not Basis(readings).agree(found.assumed.rule, found.other.rule)
  }

  // A vague line never overrides a fully worded one.
  claim every found in result {
    every reading in readings {
      if found.assumed.is_vague and reading.rule.topic() == found.other.rule.topic() {
        reading.is_vague
      }
    }
  }

  basis = Basis(readings)
  ranked = by_precedence(readings)
  var ambiguities = List<Ambiguity>()
  for at, other in readings {
    invariant every reading in readings[..at] {
      basis.agree(first_on_topic(ranked, reading.rule).rule, reading.rule)
        or any found in ambiguities { basis.agree(found.other.rule, reading.rule) }
    }

    assumed = first_on_topic(ranked, other.rule)
    is_known = ambiguities.any(found => basis.agree(found.other.rule, other.rule))
    if not basis.agree(assumed.rule, other.rule) and not is_known {
      ambiguities.push(Ambiguity { assumed, other })
      prove basis.agree(ambiguities[ambiguities.size - 1].other.rule, other.rule)
    }
  }

  ambiguities
}

fn first_on_topic(readings: [Reading], rule: Rule) -> Reading {
  claim readings.has(result) and result.rule.topic() == rule.topic()

  readings.first_where(reading => reading.rule.topic() == rule.topic())
    else panic("the rule comes from one of the readings")
}
