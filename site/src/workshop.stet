// The state of the drill.
import ./making/puzzle as puzzles { Plan }

pub live puzzle = puzzles.make(Plan { lesson: :fresh(:p4m), seed: 1 })
