// What couldn't be read of a saved casebook.
import json { Json }
import ./case { CaseNumber }

// How much was lost that can't be put down to a case.
pub type Unnamed = nothing | part | whole

pub data Loss { cases: List<CaseNumber> = [], unnamed: Unnamed = :nothing }

pub Loss is Json
