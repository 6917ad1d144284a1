test "newer layers are drawn above older ones, and leave room for water in any era" {
  var game = Game(1)
  for _ in 0..2 {
    while game.phase() != :over {
      game.begin_year()
      game.pass_day()
      edges = layer_edges(game)
      expect edges.size == game.fountain.mud.layers.size + 1
      expect every i in 1..edges.size { water_line + 150.0 < edges[i] < edges[i - 1] }
    }

    game.begin_next_era()
  }
}
