// One harvest of one pond, and the stages that it goes through.
import json { Json }
import ./estimate { Estimate }

pub type Stage = | proposed

// A stage without its details, as callers see it.
pub type Status = | proposed
pub Status is Json

pub data Harvest { buyer_id: Text, estimate: Estimate, stage: Stage = :proposed }

pub fn Harvest.status(self) -> Status {
  match @stage {
    :proposed => :proposed
  }
}
