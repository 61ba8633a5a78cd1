// Presses what was binned into bales, and prices them.
import ./setup { Reais, Terms }

// With more contamination than this, a buyer may not take a material even at the lower price.
const tolerated_percent = 25

// `foreign_grams` is the part of the weight that's some other material.
pub data Bale { grams: Size = 0, foreign_grams: Size = 0 }

pub fn Bale.is_over_limit(self, terms: Terms) -> Bool {
  // A clean bale is never marked down, and a limit of 0% lets nothing through.
  claim if @foreign_grams == 0 { not result }
  claim if @foreign_grams > 0 and terms.limit_percent == 0 { result }

  @foreign_grams * 10_000 > terms.limit_percent.units * @grams
}

// A bale is paid by its weight, rounded down to the centavo.
pub fn Bale.value(self, terms: Terms) -> Reais {
  claim if @foreign_grams > terms.limit_percent.units * @grams / 10_000 {
    result.units == terms.lower_price.units * @grams / 1000
  } else {
    result.units == terms.price.units * @grams / 1000
  }

  // No bale costs money, and contamination never makes one worth more.
  claim 0 <= result.units * 1000 <= terms.price.units * @grams

  value_of(@grams, if @is_over_limit(terms) { terms.lower_price } else { terms.price })
}

pub fn value_of(grams: Size, price_per_kg: Reais) -> Reais {
  Reais.units(price_per_kg.units * grams / 1000)
}

// All that went into one material's bins, whoever picked it.
pub type Stock {
  pub readonly terms: Terms,
  pub readonly finished: List<Bale> = [],
  pub readonly started: Bale = Bale {},
}
  claim every bale in @finished { bale.grams >= @terms.kg * 1000 }
  claim @started.grams < @terms.kg * 1000

pub fn Stock.new(terms: Terms) -> Stock {
  claim result.terms == terms and result.finished.is_empty() and result.started == Bale {}

  Stock { terms }
}

// The item that brings a bale up to weight finishes it.
pub fn Stock.add(edit self, grams: Size, is_foreign: Bool) {
  // Baling neither makes nor loses weight, and hides no contamination.
  claim @total_grams() == (old self).total_grams() + grams
  claim @total_foreign() == (old self).total_foreign() + (if is_foreign { grams } else { 0 })

  // The item goes into the bale that's started, and the finished ones stay as they are.
  claim @terms == old @terms
    and @pressing() == (old self).pressing().plus(grams, is_foreign, @terms)

  @started.grams += grams
  if is_foreign { @started.foreign_grams += grams }
  if @started.grams >= @terms.kg * 1000 { @finished.push(replace(edit @started, Bale {})) }
}

// A stock's bales as a proof sees them, with no limit on their numbers.
pub spec data ModelBale { grams: Int = 0, foreign_grams: Int = 0 }
pub spec data Pressing { finished: List<ModelBale> = [], started: ModelBale = ModelBale {} }

pub spec fn Pressing.plus(self, grams: Int, is_foreign: Bool, terms: Terms) -> Pressing {
  filled = ModelBale {
    grams: @started.grams + grams,
    foreign_grams: @started.foreign_grams + (if is_foreign { grams } else { 0 }),
  }

  if filled.grams < terms.kg * 1000 {
    Pressing { finished: @finished, started: filled }
  } else {
    Pressing { finished: @finished + [filled] }
  }
}

pub spec fn Stock.pressing(self) -> Pressing {
  Pressing { finished: @finished.map(bale => bale.model()), started: @started.model() }
}

spec fn Bale.model(self) -> ModelBale { ModelBale { grams: @grams, foreign_grams: @foreign_grams } }

pub spec fn Stock.total_grams(self) -> Int { @finished.sum(bale => bale.grams) + @started.grams }

pub spec fn Stock.total_foreign(self) -> Int {
  @finished.sum(bale => bale.foreign_grams) + @started.foreign_grams
}

// The buyer's rule once more, for claims about sums of bales. It's in centavos.
pub spec fn Bale.paid(self, terms: Terms) -> Int {
  (if @is_marked_down(terms) { terms.lower_price.units } else { terms.price.units }) * @grams / 1000
}

pub spec fn Bale.is_marked_down(self, terms: Terms) -> Bool {
  @foreign_grams > terms.limit_percent.units * @grams / 10_000
}

pub fn Stock.finished_value(self) -> Reais {
  claim result.units == @finished.sum(bale => bale.paid(@terms))

  @finished.sum(bale => bale.value(@terms))
}

pub fn Stock.started_value(self) -> Reais {
  claim result.units == @started.paid(@terms)

  @started.value(@terms)
}

pub fn Stock.over_limit_count(self) -> Size {
  claim result == @finished.count(bale => bale.is_marked_down(@terms))

  @finished.count(bale => bale.is_over_limit(@terms))
}

// If a buyer may refuse the stock, returns the percentage of its whole weight that's something
// else, rounded down.
pub fn Stock.refusable_percent(self) -> Int? {
  claim (result is not none) == (@total_foreign() * 4 > @total_grams())
  claim if result is some(percent) {
    percent * @total_grams() <= 100 * @total_foreign() < (percent + 1) * @total_grams()
  }

  grams = @finished.sum(bale => bale.grams) + @started.grams
  foreign_grams = @finished.sum(bale => bale.foreign_grams) + @started.foreign_grams
  if foreign_grams * 100 > tolerated_percent * grams { foreign_grams * 100 / grams } else { none }
}
