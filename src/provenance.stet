// What the claims of `age` and of the tables suppose about the files that were read.
import ./sample_folder { SampleFolder }
import ./summary { Delivery }
import ./tree { Tree }

// Whether all that's been read so far came from `delivered`: each sample was delivered for the port
// whose folder it's in, and each summary was exact.
pub spec fn reads_came_from(delivered: [Delivery]) -> Bool {
  (every SampleFolder.read(samples, _) returned sample {
    delivered.has(Delivery { port: samples.port, sample })
  })
    and (every Tree.load(_, _) returned loaded {
      if loaded is some(saved) { saved.is_exact(delivered) }
    })
}
