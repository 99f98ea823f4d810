// The ids of rows, as types of their own so that two can't be swapped.
import json { Json }
import sql { Row }

pub type CompanyId = distinct Int
pub CompanyId is Json, Row
