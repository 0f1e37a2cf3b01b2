// The design that's open, and what follows from it.
import locale
import ./rules/gauge { Gauge }
import ./rules/presets
import ./rules/profile
import ./rules/scan
import ./rules/shape { Shape }

pub var design = presets.sample

// Measuring is the slow part, so it only follows the shape.
pub live shape: Shape = @design.shape
pub live outlines = @shape.map(scan.outline_of)
live measured = profile.measure(@outlines)

// It's none while there's nothing to paint.
pub live gauge: Gauge? = @measured.map(found => Gauge(@design, found))

pub fn set_shape(next: Shape) { @design.shape = next }

pub fn money_text(amount: Int) -> Text { locale.money(amount, @design.currency.code, decimals: 0) }
