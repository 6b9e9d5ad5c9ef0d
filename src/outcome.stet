// How a boot went, as its machine reported.
import json { Json }
import sql { Row }

pub type Outcome = succeeded | failed
pub Outcome is Json
pub Outcome is Row
