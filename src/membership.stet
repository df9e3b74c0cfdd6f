// What a knitter's changes of class say about a given day.
import json { Json }
import sql { Row }
import time { Date }

// From this day on they're in this class, or with none, they're no longer a member.
pub data ClassChange { effective_on: Date, class_id: Int? }
pub ClassChange is Json { writes_null = true }
pub ClassChange is Row
