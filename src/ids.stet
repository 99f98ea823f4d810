// The ids of rows, as types of their own so that two can't be swapped.
import json { Json }
import sql { Row }

pub type CompanyId = distinct Int
pub CompanyId is Json, Row

pub type PersonId = distinct Int
pub PersonId is Json, Row

pub type ProjectId = distinct Int
pub ProjectId is Json, Row

pub type AgreementId = distinct Int
pub AgreementId is Json, Row

pub type ContributionId = distinct Int
pub ContributionId is Json, Row

pub type ReleaseId = distinct Int
pub ReleaseId is Json, Row
