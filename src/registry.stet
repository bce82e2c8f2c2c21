// The authority's well registry. An answer is used whole or not at all, since a well that's skipped
// is a neighbor that's never checked.
import error
import json { Json }
import rate_limit
import settings
import web
import ./plane { Coordinate, Location }
import ./turns { Asker, Holdup, InTurn }

const max_wells = 10_000
const max_answer_bytes = 8 << 20

pub type Registry { api: web.Client }

pub type WellId = Text where 1 <= it.size <= 100
pub data Well is Json { id: WellId, x: Coordinate, y: Coordinate }

pub fn Well.location(self) -> Location { Location { x: @x, y: @y } }

// `total` is how many wells matched, so it gives away a list that's only a first page.
data Listing is Json { total: Int, wells: List<Well>, error: json.RawJson? = none }

// A response from the registry, and the wells in it. Only this module can make one.
pub type Answer {
  pub readonly path: Text,  // This leaves out REGISTRY_URL, which may have a key in it.
  pub readonly received_at: Moment,
  pub readonly body: List<u8>,
  pub readonly wells: List<Well>,
}
  claim identical(listed_in(@body), some(@wells))

// For claims: all of the wells in a body, or none if it's garbage.
pub fn listed_in(body: [u8]) -> List<Well>? {
  wells_in(body) catch _ { return none }
}

// For claims: the path that asks for these wells.
pub fn known_path(center: Location, radius_m: F64) -> Text? { Str(path_for(center, radius_m)) }

fn path_for(center: Location, radius_m: F64) -> Url {
  "/wells?x={center.x}&y={center.y}&radius_m={radius_m}"
}

pub fn from_settings() -> Registry {
  url = settings.url("REGISTRY_URL") else fail settings.invalid("REGISTRY_URL", "is required")
  retry = web.Retry { max_attempts: 3, respect_retry_after: false }  // InTurn waits for that.
  var api = web.Client { site: web.site(url), retry }
  if settings.has("REGISTRY_TOKEN") { api.auth = web.bearer_from_env("REGISTRY_TOKEN", url) }
  Registry { api }
}

pub fn limit_from_settings() -> rate_limit.WindowLimit {
  per = settings.duration("REGISTRY_WINDOW") else 1s
  if not 0s < per <= 24h {
    fail settings.invalid("REGISTRY_WINDOW", "must be over 0s and at most 24h")
  }

  n = settings.int("REGISTRY_MAX_REQUESTS", 1, 1_000_000) else 5
  rate_limit.WindowLimit { n, per }
}

// The answer may have wells outside the radius too, as from a registry that searches a square.
pub fn Registry.wells_near(self, center: Location, radius_m: F64, asker: Asker) -> Answer {
  claim if succeeds { known_path(center, radius_m) == result.path }
  claim if succeeds {
    any web.Client.send(_, asked, _) returned sent {
      Str(asked) == result.path
        and sent is :response(got)
        and got.status == 200
        and got.body == result.body
        and got.received_at == result.received_at
    }
  }

  claim if succeeds {
    any wells_in(body) returned listed { body == result.body and identical(listed, result.wells) }
  }

  path = path_for(center, radius_m)
  var attempts = InTurn(asker)
  outcome = with web.Http = edit attempts {
    @api.send(path, web.Request { max_body: max_answer_bytes })
  }

  if not attempts.has_had_turn { fail busy(turns.holdup_for(asker)) }
  response = match outcome {
    :response(whole) => whole
    :too_large(_, _) => fail garbage("it has too many bytes")
    else => fail unreachable("no whole response came")
  }

  if response.status == 429 { fail busy(turns.holdup_for(asker)) }

  // Not even another 2xx will do: a 206 is a part, and a 202 or a 204 isn't a result.
  if response.status != 200 { fail unreachable("its status was {response.status}") }
  wells = wells_in(response.body)
  Answer { path: Str(path), received_at: response.received_at, body: response.body, wells }
}

fn wells_in(body: [u8]) -> List<Well> {
  claim if succeeds {
    any json.decode_strict<Listing>(source, _, _) returned decoded {
      source == body and identical(result, decoded.wells) and result.size == decoded.total
    }
  }

  listing = json.decode_strict<Listing>(body, ignores_unknown_names: true) catch e {
    fail garbage(error.any_text("{e}"))
  }

  if listing.error is some(reported) and reported.text() is not "null" | "false" {
    fail garbage("it reports an error")
  }

  count = listing.wells.size
  if count != listing.total { fail garbage("it lists {count} of {listing.total} wells") }
  if count > max_wells { fail garbage("it lists over {max_wells} wells") }
  if Set.of(listing.wells.map(well => copy well.id)).size != count {
    fail garbage("it repeats an id")
  }

  listing.wells
}

fn busy(holdup: Holdup) -> error.Error {
  failure = if holdup.is_asked_pause {
    error.with_client_message(
      error.unavailable("the registry asked for a pause", code: "registry_busy"),
      "The well registry asked for a pause, so no check was made.",
    )
  } else {
    error.with_client_message(
      error.unavailable("the registry's request limit is used up", code: "registry_busy"),
      "Too many checks are waiting for the well registry, so no check was made.",
    )
  }

  error.with_retry_after(failure, holdup.retry_after)
}

fn unreachable(reason: error.Sentence) -> error.Error {
  failure = error.new(502, "the registry didn't answer: {reason}", code: "registry_unreachable")
  error.with_client_message(failure, "The well registry couldn't be reached, so no check was made.")
}

fn garbage(reason: error.Sentence) -> error.Error {
  failure = error.new(502, "the registry's answer is unusable: {reason}", code: "registry_garbage")
  error.with_client_message(
    failure,
    "The well registry's answer is unusable, so no check was made.",
  )
}
