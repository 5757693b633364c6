// Tells whether the terminal has yet to take a frame. The view and its timers go on running when a
// terminal stalls, so what the view has drawn may not be on the screen.
import colors
import screen_io { ScreenIo }

pub shared port Backlog = Frames { add, remove, is_empty }

pub data Frames { count: Int = 0 }

pub fn Frames.add(edit self) { @count += 1 }

pub fn Frames.remove(edit self) { @count -= 1 }

pub fn Frames.is_empty(self) -> Bool { @count == 0 }

// Passes each call on to the terminal, and keeps the backlog up to date.
pub data Watcher {}

pub Watcher is ScreenIo {
  fn draw(self, text: Str) -> ScreenIo.draw {
    Backlog.add()
    outcome = ScreenIo.draw(text)
    Backlog.remove()
    outcome
  }

  fn size(self) -> (Int, Int) { ScreenIo.size() }
  fn palette(self) -> colors.ColorSupport { ScreenIo.palette() }
  fn is_full_screen(self) -> Bool { ScreenIo.is_full_screen() }
  fn hold(self) { ScreenIo.hold() }
  fn release(self) { ScreenIo.release() }
  fn write(self, text: Str) { ScreenIo.write(text) }
  fn read(self, max_bytes: Size) -> ScreenIo.read { ScreenIo.read(max_bytes) }
  fn wait_for_resize(self) -> ScreenIo.wait_for_resize { ScreenIo.wait_for_resize() }
  fn suspend(self) -> ScreenIo.suspend { ScreenIo.suspend() }
}
