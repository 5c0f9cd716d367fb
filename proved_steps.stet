// The arithmetic behind proved.stet's two laws on how the bearing moves.
part of proved

proof fn keeps_order(from: Int, to: Int, bearings: Int, turn: Int) {
  require 0 <= from <= to, bearings > 0, turn > 0

  claim from * bearings / turn <= to * bearings / turn
  claim if from < turn { from * bearings / turn < bearings }
}

proof fn moves_on_by_at_most_one(ticks: Int, moved: Int, bearings: Int, turn: Int) {
  require ticks >= 0, moved >= 0, bearings > 0, turn > 0, moved * bearings <= turn

  claim 0 <= (ticks + moved) * bearings / turn - ticks * bearings / turn <= 1
}

proof fn crosses_the_bow(from: Int, to: Int, bearings: Int, turn: Int) {
  require 0 <= from < turn, to >= 0, bearings > 0, (turn - from + to) * bearings <= turn

  claim from * bearings / turn == bearings - 1 and to * bearings / turn == 0
}
