// What a look is made of.
import json { Json }

pub type Department = hair | makeup | wardrobe
pub Department is Json
