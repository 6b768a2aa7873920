import json { Json }

// The board's columns, in the order that work goes through them.
pub table Stage | title: Str {
  brief         | "Brief"
  concept       | "Concept"
  production    | "Production"
  review        | "Client review"
  approved      | "Approved"
}

pub Stage is Json

pub fn Stage.is_before(self, other: Stage) -> Bool { Int(self) < Int(other) }
