// Only this file can name main, so it runs it for the tests in end_to_end/.
import server/scenarios

pub fn with_files(files: [(Str, [u8])], scene: fn()) {
  scenarios.run(main, autostart: false, files: files, scene)
}
