import ./samples { coupling, notch, on_mast, on_roof }

test "files are joined, and a coupling works in both directions" {
  (a, b) = each(("mast", "roof"), ("roof", "mast"))
  site = Site.of([
    SiteFile {
      transmitters: [on_mast("b", 1000), on_mast("c", 990)],
      couplings: [coupling(a, b, 60.0)],
    },
    SiteFile { transmitters: [on_mast("a", 1000)], receivers: [on_roof("fire", 980)] },
  ])

  expect site.transmitters.map(transmitter => transmitter.name) == ["c", "a", "b"]
  expect site.isolation(site.transmitters[0], site.receivers[0]) == 60.0
}

test "a name can't be used twice, even in different files" {
  pager = SiteFile { transmitters: [on_mast("pager", 1000)] }
  expect Site.of([pager, pager]) fails :repeated_transmitter("pager")
  fire = SiteFile { receivers: [on_roof("fire", 980)] }
  expect Site.of([fire, fire]) fails :repeated_receiver("fire")
}

test "a coupling may be repeated, but not contradicted" {
  first = coupling("mast", "roof", 60.0)
  receivers: List<Receiver> = [on_roof("fire", 980)]
  expect Site.of([
    SiteFile { receivers, couplings: [first, coupling("roof", "mast", 60.0)] },
  ]) succeeds
  expect Site.of([
    SiteFile { couplings: [first, coupling("roof", "mast", 61.0)] },
  ]) fails :conflicting_couplings("mast", "roof")
}

test "a coupling is needed just where the preselector passes the carrier" {
  receivers: List<Receiver> = [on_roof("fire", 980)]
  expect Site.of([SiteFile { transmitters: [on_mast("far", each(899, 1101))], receivers }]) succeeds
  expect Site.of([
    SiteFile { transmitters: [on_mast("near", each(900, 1100))], receivers },
  ]) fails :missing_coupling("mast", "roof")
}

test "a shared antenna is coupled to itself, by its duplexer" {
  file = SiteFile {
    transmitters: [Transmitter { ..on_mast("repeater", 1000), antenna: "roof" }],
    receivers: [on_roof("repeater", 980)],
  }

  expect Site.of([file]) fails :missing_coupling("roof", "roof")
  expect Site.of([file, SiteFile { couplings: [coupling("roof", "roof", 80.0)] }]) succeeds
}

test "a missing coupling is found, whichever receiver and transmitter lack it" {
  (masts, roofs) = (["m0", "m1", "m2"], ["r0", "r1", "r2"])
  var file = SiteFile {}
  for mast in masts {
    file.transmitters.push(Transmitter { ..on_mast(mast, 1000), antenna: mast })
  }

  for roof in roofs {
    file.receivers.push(Receiver { ..on_roof(roof, 980), antenna: roof })
    for mast in masts { file.couplings.push(coupling(mast, roof, 60.0)) }
  }

  expect Site.of([file]) succeeds
  (mast, roof) = file.couplings.remove(each(0..9)).antennas
  expect Site.of([file]) fails :missing_coupling(mast, roof)
}

test "a notch is refused just if it covers a whole hertz of its own receiver's channel" {
  (bandwidth, width) = (each(1..=4), each(1, 2, 3, 4, 40))
  for center in 950..=1010 {
    fire = Receiver {
      ..on_roof("fire", 980, bandwidth),
      notches: [notch(1, 1), notch(center, width)],
    }

    file = SiteFile { receivers: [on_roof("ambulance", center), fire] }
    is_on_channel = List.filled_by(100, at => 930 + at).any(hertz => {
      2 * (hertz - 980).abs() <= bandwidth and 2 * (hertz - center).abs() <= width
    })

    if is_on_channel {
      expect Site.of([file]) fails :notch_on_channel("fire", center)
    } else {
      expect Site.of([file]) succeeds
    }
  }
}

fn message(problem: SiteError) -> Text { "{problem}" }

test message {
  :repeated_transmitter("taxi")     => "two transmitters are named taxi"
  :repeated_receiver("fire")        => "two receivers are named fire"
  :conflicting_couplings("a", "b")  => "antennas a and b are given two different isolations"
  :missing_coupling("mast", "roof") => "no coupling is given between antennas mast and roof"
  :no_receivers                     => "the site files have no receivers"
  :notch_on_channel("fire", 980)    => "the notch at 980 Hz covers some of fire's channel"
}

fn retune_message(problem: RetuneError) -> Text { "{problem}" }

test retune_message {
  :unknown_receiver("fier")      => `no receiver is named "fier"`
  :channel_reaches_zero("fire")  => "fire's channel would reach down to 0 Hz"
  :notch_on_channel("fire", 980) => "the notch at 980 Hz would cover some of fire's channel"
}
