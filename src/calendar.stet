// Days, as the meal service counts them.
import json { Json }
import sql { Row }

pub type Weekday = monday | tuesday | wednesday | thursday | friday | saturday | sunday
pub Weekday is Json
pub Weekday is Row
