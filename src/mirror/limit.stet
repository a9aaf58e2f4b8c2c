// `limit` sets max-open or max-active.
part of mirror

fn Mirror.set_limit(edit self, kind: LimitKind, limit: Natural) {
  if limit == 0 { fail Rejection.zero_limit }
  limits = @limits.with_limit(kind, limit).validate() catch _ { fail Rejection.open_exceeds_active }

  // A limit is never exceeded and nothing closes by itself, so the zones have to be freed first.
  in_use = if kind == :open { @open_count } else { @open_count + @closed_count }
  if in_use > limit { fail Rejection.limit_below_use(kind, in_use) }

  @limits = limits
}

spec fn Mirror.allows_limit(self, kind: LimitKind, limit: Int) -> Bool {
  limit >= 1 and not @would_cross(kind, limit) and @in_use(kind) <= limit
}

// Whether both limits would be set, with max-open the larger.
spec fn Mirror.would_cross(self, kind: LimitKind, limit: Int) -> Bool {
  match kind {
    :open => @limits.max_active is some(active) and limit > active
    :active => @limits.max_open is some(open) and open > limit
  }
}

spec fn Mirror.in_use(self, kind: LimitKind) -> Int {
  if kind == :open { count_in(@zones, :open) } else { count_active(@zones) }
}

// The reason is true, and no earlier one is.
spec fn Mirror.bears_out_limit(self, reason: Rejection, kind: LimitKind, limit: Int) -> Bool {
  if limit == 0 { return reason == :zero_limit }
  if @would_cross(kind, limit) { return reason == :open_exceeds_active }
  reason is :limit_below_use(named, count)
    and named == kind
    and count == @in_use(kind)
    and count > limit
}

// Whether that limit has been set, and the other limit, the sizes and every zone are as they were.
spec fn Mirror.shows_limit(self, before: Mirror, kind: LimitKind, limit: Int) -> Bool {
  @geometry == before.geometry
    and @zones == before.zones
    and has_new_limit(@limits, before.limits, kind, limit)
}

// Whether `limits` has that limit, and the other one is as it was before.
pub spec fn has_new_limit(limits: Limits, before: Limits, kind: LimitKind, limit: Int) -> Bool {
  match kind {
    :open => limits.max_open == limit and limits.max_active == before.max_active
    :active => limits.max_active == limit and limits.max_open == before.max_open
  }
}
