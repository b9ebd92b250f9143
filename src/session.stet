// The conversation with the player: a line comes in, and a reply goes out.
import ./command { BadCount, Count }
import ./game { Game }
import ./notation { NotationError }
import ./picture
import ./position { Move }
import ./puzzles { Number }
import ./words

pub type Session { game: Game, pub readonly has_quit: Bool = false }

pub fn Session.new(first_lake: Number) -> Session { Session { game: Game.new(first_lake) } }

pub fn Session.opening(self) -> Text { "{words.welcome}\n\n{words.help}\n\n{@overview()}" }

pub fn Session.reply(edit self, line: Str) -> Text {
  asked = command.parse(line) catch e {
    return match e {
      NotationError(error) => words.not_understood(error)
      BadCount(_) => words.bad_count
    }
  }

  match asked {
    :moves(moves) => @play(moves)
    :undo(count) => @undo(count)
    :restart => @begin(@game.number)
    :look => @overview()
    :help => words.help
    :quit => {
      @has_quit = true
      words.goodbye
    }
  }
}

// Stops at a refused move, since the moves after it were planned from somewhere else.
fn Session.play(edit self, moves: [Move]) -> Text {
  var story = List<Text>()
  for move in moves {
    before = copy @game.position
    @game.play(move) catch refusal {
      story.push(words.move_refused(move, refusal))
      break
    }

    story.push(words.move_made(move, before, @game.position))
  }

  skipped = moves.size - story.size
  if skipped > 0 { story.push(words.moves_skipped(skipped)) }
  @with_lake(story.join("\n"))
}

fn Session.undo(edit self, count: Count) -> Text {
  if count > @game.past.size { return words.too_few_moves(@game.past.size) }
  @game.undo(count)
  @with_lake(words.moves_undone(count))
}

fn Session.begin(edit self, lake: Number) -> Text {
  @game = Game.new(lake)
  @overview()
}

fn Session.overview(self) -> Text { @with_lake(words.heading(@game)) }

fn Session.with_lake(self, message: Str) -> Text {
  drawing = picture.draw(@game.position.lake, @game.position.dragon)
  "{message}\n\n{drawing}\n\n{words.status(@game)}"
}
