// How an obstacle is explained to a researcher.
import json { Json }
import ./safety { Obstacle }

pub data Reason is Json { code: Text, message: Text }

pub fn explain(obstacle: Obstacle) -> Reason {
  match obstacle {
    :unknown_bench(room, bench) => reason("unknown_bench", "there is no bench {bench} in {room}")
    :unknown_person(person) => reason("unknown_person", "{person} isn't on record")
    :laser_unavailable(laser) =>
      reason("laser_unavailable", "laser {laser} isn't in service in this room")
    :goggles_unavailable(pair) => reason("goggles_unavailable", "goggles {pair} aren't in service")
    :clash(:bench_taken(bench)) => reason("bench_taken", "bench {bench} is already booked")
    :clash(:laser_taken(laser)) => reason("laser_taken", "laser {laser} is already booked")
    :clash(:person_busy(person)) => reason("person_busy", "{person} is already booked")
    :clash(:goggles_taken(pair)) => reason("goggles_taken", "goggles {pair} are already booked")
    :no_training(person, laser, course) => reason(
      "no_training",
      "laser {laser} can reach {person}, who has no {course} training for that time",
    )
    :no_eyewear(person, laser) => reason(
      "no_eyewear",
      "laser {laser} can reach {person}, who has no pair that covers it and their other beams",
    )
  }
}

fn reason(code: Str, message: Str) -> Reason { Reason { code, message } }
