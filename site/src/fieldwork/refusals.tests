// How the tests of the reader ask why a file is refused.
import ./reading
import ./updates { Loaded }

// The problems as the page would list them. There are none if the file is taken.
pub fn problems_in(file: [u8], loaded: Loaded? = none) -> List<Text> {
  _ = reading.read(file, loaded: loaded) catch refused {
    return refused.problems.map(it => it.written())
  }

  []
}
