// Answers to their last digit. The other tests allow for rounding, so only these notice when the
// same arithmetic is done in another order.
import autoregression { Model }
import ./samples { dataset_of }
import ./shops { full_shop, promo_plan }

const first_wave: List<F64> = [
  52.0, 55.0, 49.0, 47.0, 53.0, 58.0, 54.0, 46.0, 45.0, 52.0, 57.0, 56.0, 48.0, 46.0, 50.0,
]

const second_wave: List<F64> = [
  9.8, 10.3, 10.4, 9.9, 9.5, 10.0, 10.7, 10.6, 9.7, 9.4, 9.8, 10.4, 10.5, 10.1, 9.6,
]

fn waves() -> Model { dataset_of([first_wave, second_wave]).fit(2) }

test "a study with only a constant keeps its last digits" {
  expect waves().forecast(4).path("s0").map(each => each.mean)
    == [55.455616415960016, 55.55455331100051, 50.271352425207546, 46.647367164463056]
  expect waves().root_error == 2.402396122289047e-12
  expect waves().constant("s0") == 135.11831603807428
  expect waves().long_run().mean("s0") == 51.44915036029562
}

test "a study with a trend, seasons and an input keeps its last digits" {
  model = full_shop().fit(1)
  expect model.forecast_with(3, promo_plan([0.0, 1.0, 0.0])).path("orders").map(each => each.mean)
    == [61.84287550996339, 77.64439804913138, 58.04446196139729]
  expect model.root_error == 4.67292449223712e-12
  expect model.constant("orders") == 55.34925221033708
}
