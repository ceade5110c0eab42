// Everything that's saved.
import json { Json }
import ./journal { Journal }
import ./series { Series }

pub data Studio { series: Series, journal: Journal, is_example: Bool = false }

pub Studio is Json
