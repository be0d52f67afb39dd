// Generated stories of what the game's server sends to a worker, and of when that worker crashes.
import ./world { BoardName, Few }

// A run names all three boards, apart from those that it `skips`.
pub data Attempt { player: Few, score: Few, skips: Skips, is_genuine: Bool, crashes_first: Bool }
type Skips = List<BoardName> where it.size <= 2

// A crash can come so soon that the turn's lines are unread, or written and not yet synced.
pub type Soon = Int where 0 <= it <= 12

pub type Extra = nothing | raise(BoardName) | close(BoardName) | send_again(u8)
pub type Ending = go_on | pause | settle | kill(ms: Soon) | power_cut(ms: Soon)
pub data Turn { attempts: Attempts, extra: Extra, ending: Ending }
type Attempts = List<Attempt> where it.size <= 3
pub type Story = List<Turn> where it.size <= 12
