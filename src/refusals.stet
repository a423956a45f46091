// Errors that tell a caller which scene or part of their request is wrong.
import error
import ./plan { PartName }

pub fn bad_scene(number: Str, take reason: error.Sentence) -> error.Error {
  error.with_field(error.bad_request(reason), "scene {number}")
}

pub fn bad_part(id: Str, take reason: error.Sentence) -> error.Error {
  error.with_field(error.bad_request(reason), "part {id}")
}

pub fn about_part(name: PartName, take refusal: error.Error) -> error.Error {
  error.with_field(refusal, "part {name.part} of episode {name.episode}")
}
