// Writes a sound as a WAV file, with one channel of 16 bits.
import ./scale { sample_rate }

pub fn encode(samples: [F32]) -> List<u8> {
  data_size = u32(2 * samples.size)
  var file = List<u8>()
  file.extend("RIFF")
  file.put_le32(36 + data_size)
  file.extend("WAVE")
  add_format(edit file)
  file.extend("data")
  file.put_le32(data_size)
  for sample in samples {
    level = (F64(sample) * 32_767.0).round().to_int() else panic("a sample is finite")
    file.put_le16(u16.wrap(i16(level)))
  }

  file
}

fn add_format(edit file: List<u8>) {
  file.extend("fmt ")
  file.put_le32(16)  // The size of what follows.
  file.put_le16(1)   // Plain PCM.
  file.put_le16(1)   // Channels.
  file.put_le32(sample_rate)
  file.put_le32(2 * sample_rate)  // Bytes in a second.
  file.put_le16(2)                // Bytes in a sample.
  file.put_le16(16)               // Bits in a sample.
}
