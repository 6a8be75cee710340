// The studbook, which has every dog of the breed.
import json { Json }
import time
import server/store

pub type Name = Text
  where not it.is_blank() and it.char_count() <= 200, "must have 1 to 200 characters"

pub type Sex = male | female

pub data Dog { name: Name, sex: Sex, born: time.Date }
pub Dog is Json { writes_null = true }

pub type Studbook = store.Table<Text, Dog>
