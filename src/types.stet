// The types of contribution.
import json { Json }
import sql

// In the order that reports list them. The last two are the worker's own money, out of their pay.
pub type Type = employer | sacrifice | after_tax
pub Type is Json
pub Type is sql.Row
