// Gives the Friday for leave that's due at a weekend.
import ./advice { Advice, Row }

pub fn avoided(advised: Advice) -> Advice {
  Advice { ..advised, rows: advised.rows.map(row => Row { ..row, avoids_weekend: true }) }
}
