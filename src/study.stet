// The researcher's design, as she writes it in the study file.
import json { Json }
import ./message { Message }

pub data Study {
  consent: List<Message>,  // the lines that a volunteer reads before agreeing
} where not consent.is_empty(), "consent can't be empty"

pub Study is Json
