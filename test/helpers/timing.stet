// How the scripts time a request.

pub fn time_of<E>(request: fn() fails E) -> Duration {
  started = Clock.monotonic()
  request()
  Clock.monotonic() - started
}

// The quickest of three tries, since a busy machine can hold up any one of them.
pub fn best_time_of<E>(request: fn() fails E) -> Duration {
  List.filled_by(3, _ => time_of(request)).sorted()[0]
}

pub fn promptly<E>(request: fn() fails E) {
  took = time_of(request)
  if took > 10s { panic("the request took {took}") }
}
