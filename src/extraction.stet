// The ground's side: from the good frames of every recording to each instrument's packets.
import ./frames { Channel, Frame }
import ./instruments
import ./passes
import ./runs

pub data ChannelTally {
  channel: Channel,
  frame_count: Size,     // the good frames, each counted once
  stranded_bytes: Size,  // their bytes that are in no whole packet
}

pub data Extraction { files: instruments.Files, channels: List<ChannelTally> = [] }

pub fn extract(good_frames: [Frame]) -> Extraction {
  var extraction = Extraction { files: instruments.Files() }
  by_channel = good_frames.group_by(frame => frame.channel)
  for channel in 0..frames.idle_channel {
    if by_channel.get(channel) is some(copies) { extraction.add_channel(channel, copies) }
  }

  extraction
}

fn Extraction.add_channel(edit self, channel: Channel, copies: [Frame]) {
  heard = passes.combine(copies)
  order = passes.in_sending_order(heard.keys())
  trusted = order.filter_map(counter => {
    if heard.get(counter) is some(:agreed(frame)) { some(frame) } else { none }
  })

  var stranded_bytes: Size = 0
  for run in runs.split(trusted) {
    spans = run.packets()
    for span in spans { @files.add(run.bytes[span.start..span.end]) }
    stranded_bytes += run.bytes.size - spans.sum(span => span.end - span.start)
  }

  @channels.push(ChannelTally { channel, frame_count: trusted.size, stranded_bytes })
}
