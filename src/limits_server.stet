// Fetches the layers' files, with their revisions, from the server that the engineers keep them on.
import web { Http }
import ./layers { Contents, Layer, PerLayer }
import ./responses { FetchProblem, File }
import ./tag_line
import ./tries { HeadersFirst }

pub type Name = Text where tag_line.is_name(it), "has to be a plain name, such as widget-2"

// What a station is running now.
pub data Selection { product: Name, band: Name }

// What the server had for one selection.
pub data Snapshot { revisions: PerLayer<Text>, contents: Contents }

pub data Unavailable { layer: Layer, problem: FetchProblem }

// Some file's content changed, and `layer` differed between the last two readings.
pub data KeepsChanging { layer: Layer }

const max_readings = 4

// How long each try has, from connecting to the file's last byte.
pub const time_per_try = 5s

// This keeps a wrong file from filling a station's memory. It has room for a million tags.
pub const max_file_mib = 16

pub type Server { api: web.Client }

pub fn at(url: Url) -> Server {
  // A budget would take tries from a call because earlier calls had failed.
  retry = web.Retry { max_attempts: 3, time_limit: 20s, budget: false }

  // A kept connection may lead to a server that's been replaced, or bring an earlier call's
  // response.
  network = web.Network { reuse: :never }
  Server { api: web.Client { site: web.site(url), timeout: time_per_try, retry, network } }
}

// The prover can't see how a Url's holes are filled in, so this is left to tests.
fn path_of(layer: Layer, selection: Selection) -> Url {
  match layer {
    :base => "/base.limits"
    :product => "/products/{selection.product}.limits"
    :temperature => "/temperature/{selection.band}.limits"
  }
}

// This never asks for a 304. Many servers make a revision from a file's size and its time in whole
// seconds, so only the content shows for certain that the file is the same.
fn Server.fetch(self, layer: Layer, selection: Selection) -> File fails Unavailable {
  // It asks once, for the whole of this layer's own file, and for no proxy's unchecked copy.
  claim web.Client.send.calls.size == 1
  claim before web.Client.send(api, path, request) {
    identical(api, @api)
      and path == path_of(layer, selection)
      and request.method == "GET"
      and request.headers == [("cache-control", "no-cache")]
      and request.max_redirects == 0
      and not (request.truncate_body or request.status_only)
  }

  // A file is taken exactly when the response counts, and it's that response's body and revision.
  claim succeeds == (last web.Client.send returned sent and responses.counts(sent))
  claim if succeeds {
    last web.Client.send returned :response(response)
      and response.body == result.contents
      and responses.revision_spec(response) == result.revision
  }

  claim if fails Unavailable(failure) { failure.layer == layer }
  claim (fails Unavailable { problem: :stored_copy, .. })
    == (last web.Client.send returned :response(response)
      and responses.is_stored_copy_spec(response))

  // The header keeps a proxy from answering with a copy that it hasn't checked.
  call = web.Request { headers: [("cache-control", "no-cache")], max_body: max_file_mib << 20 }
  sent = with Http = HeadersFirst { time_limit: time_per_try } {
    @api.send(path_of(layer, selection), call)
  }

  responses.file_from(sent) catch problem { fail Unavailable { layer, problem } }
}

fn Server.fetch_all(self, selection: Selection) -> Snapshot fails Unavailable {
  claim if succeeds {
    every web.Client.send returned sent { responses.counts(sent) }
  }

  claim if succeeds {
    any Server.fetch(_, layer, asked) returned file {
      layer == :base
        and asked == selection
        and file == File { revision: result.revisions.base, contents: result.contents.base }
    }
  }

  claim if succeeds {
    any Server.fetch(_, layer, asked) returned file {
      layer == :product
        and asked == selection
        and file == File { revision: result.revisions.product, contents: result.contents.product }
    }
  }

  claim if succeeds {
    any Server.fetch(_, layer, asked) returned file {
      layer == :temperature
        and asked == selection
        and file
          == File { revision: result.revisions.temperature, contents: result.contents.temperature }
    }
  }

  base = @fetch(:base, selection)
  product = @fetch(:product, selection)
  temperature = @fetch(:temperature, selection)
  Snapshot {
    revisions: PerLayer {
      base: base.revision,
      product: product.revision,
      temperature: temperature.revision,
    },
    contents: PerLayer {
      base: base.contents,
      product: product.contents,
      temperature: temperature.contents,
    },
  }
}

fn changed_layer(before: Snapshot, after: Snapshot) -> Layer? {
  claim (result is none) == (before == after)

  for layer in Layer.all {
    if before.revisions.of(layer) != after.revisions.of(layer)
        or before.contents.of(layer) != after.contents.of(layer) {
      return layer
    }
  }

  none
}

// One reading isn't enough: the base could be revised while the other files are being fetched, and
// the set would then be stale already, or a mix that was never on the server. So this reads the
// layers until two readings in a row agree. Two servers that take calls in turn may never agree on
// the revisions, so it's also enough that every reading, up to the last, has the same contents.
pub fn Server.current(self, selection: Selection) -> Snapshot fails Unavailable | KeepsChanging {
  claim if succeeds {
    last Server.fetch_all(_, asked) returned latest and asked == selection and latest == result
  }

  // The reading before it was of the same files, and found the same revisions and contents. Or
  // else there were four, which all found the same contents.
  claim before Server.fetch_all(_, asked) { asked == selection }
  claim if succeeds {
    readings = Server.fetch_all.calls
    (readings.size >= 2 and readings[readings.size - 2].result == result)
      or (readings.size == 4
        and every at in 0..4 { readings[at].result?.contents == result.contents })
  }

  // Nothing comes of a request in which any response didn't count, such as a stored copy or a part.
  claim if succeeds {
    every web.Client.send returned sent { responses.counts(sent) }
  }

  // A file that couldn't be fetched ends the request.
  claim if succeeds { Server.fetch never failed }

  // It only gives up for that, or when four readings had no two in a row that agreed.
  claim if fails Unavailable(_) { Server.fetch failed Unavailable(_) }
  claim if fails KeepsChanging(_) {
    readings = Server.fetch_all.calls
    readings.size == 4 and every at in 1..4 { readings[at - 1].result != readings[at].result }
  }

  // It never says that the files kept changing if none of them changed.
  claim if fails KeepsChanging(_) {
    readings = Server.fetch_all.calls
    any at in 1..readings.size {
      readings[at].result?.contents != readings[0].result?.contents
    }
  }

  var previous = @fetch_all(selection), readings = 1, has_content_changed = false
  loop {
    latest = @fetch_all(selection)
    readings += 1
    layer = changed_layer(previous, latest) else return latest
    if latest.contents != previous.contents { has_content_changed = true }
    if readings == max_readings {
      if has_content_changed { fail KeepsChanging { layer } }
      return latest
    }

    previous = latest
  }
}
