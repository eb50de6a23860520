// Finds the matters that a handbook settles in more than one way.
import ./rule { Reading, Rule }

// The report's figures follow `assumed`, which is the first reading on its topic.
pub data Ambiguity { assumed: Reading, other: Reading }

pub fn find(readings: [Reading]) -> List<Ambiguity> {
  // Whenever two readings of one matter differ, one of them is reported as the other way.
  claim every one in readings {
    every another in readings {
      if one.rule.topic() == another.rule.topic() and one.rule != another.rule {
        any found in result {
          found.other.rule == one.rule or found.other.rule == another.rule
        }
      }
    }
  }

  // There are no false alarms.
  claim every found in result {
    found.assumed.rule.topic() == found.other.rule.topic()
      and found.assumed.rule != found.other.rule
  }

  var ambiguities = List<Ambiguity>()
  for other in readings {
    assumed = first_on_topic(readings, other.rule)
    is_known = ambiguities.any(found => found.other.rule == other.rule)
    if other.rule != assumed.rule and not is_known {
      ambiguities.push(Ambiguity { assumed, other })
    }
  }

  ambiguities
}

fn first_on_topic(readings: [Reading], rule: Rule) -> Reading {
  readings.first_where(reading => reading.rule.topic() == rule.topic())
    else panic("the rule comes from one of the readings")
}
