// The scripts in test/ use this too, and they can't import a .tests file.

import swarm { Download, Options }

// Returns a download that has been resumed from this one's record.
pub fn restarted(download: Download, options: Options = Options {}) -> Download {
  Download.resume(download.layout, "id", download.resume_record("id"), 0, options)
}
