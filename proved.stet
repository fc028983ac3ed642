// Claims about more than one call.

import ./swarm { Download, Options, ResumeError }

// A download's own record is accepted, and gives back the same complete pieces and stored blocks.
pub fn restarted(download: Download, file_id: [u8], seed: Int, options: Options) -> Download
    fails ResumeError {
  claim succeeds and result.layout == download.layout
  claim succeeds and every piece: Int { result.is_complete(piece) == download.is_complete(piece) }
  claim succeeds and every piece: Size {
    every index: Size {
      result.has_block(piece, index) == download.has_block(piece, index)
    }
  }

  Download.resume(download.layout, file_id, download.resume_record(file_id), seed, options)
}
