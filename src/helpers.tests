import time

pub fn date(text: Str) -> time.Date { time.Date.read(text) else panic("not a date") }
