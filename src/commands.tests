// Lets a test of any subject run the real main, on a simulated machine.
import server/scenarios
import ./main
import ./samples { Sample }

// Runs a test's commands on a machine that has each sample in a folder.
pub fn with_feeds(feeds: [(Str, Sample)], scene: fn()) {
  var files = List<(Text, Text)>()
  for (folder, sample) in feeds {
    for file, text in sample.files { files.push(("{folder}/{file.file_name()}", text)) }
  }

  scenarios.run(
    main.main,
    autostart: false,
    files: files.map(file => (file.0[..], file.1.bytes)),
    scene,
  )
}
