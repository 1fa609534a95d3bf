// Assesses each quantity of an export.
import ./assessment { Assessment, Measurement, Verdict }
import ./bench { Export, ExportedQuantity }
import ./history { History, Kind }
import ./number { Number }
import ./record { Identity, Record, is_sound, matches, spells }
import ./sample { Sample }

pub data Calibration { identity: Identity, assessments: List<Assessment> }

// Says that this is the export's instrument, with each of its quantities held to the target.
pub spec fn Calibration.is_of(self, found: Export, target: Number) -> Bool {
  @identity.is_of(found)
    and @assessments.size == found.quantities.size
    and every at in 0..@assessments.size {
      @assessments[at].target == target
        and matches(@assessments[at].measurement, found.quantities[at])
    }
}

// Says that each reading is within tolerance, going only by the text that the station wrote.
pub spec fn is_in_tolerance(exported: ExportedQuantity) -> Bool {
  every reading in exported.readings {
    Number.read(exported.lower) is some(lower)
      and Number.read(exported.upper) is some(upper)
      and Number.read(reading.text) is some(number)
      and lower.value() <= number.value() <= upper.value()
  }
}

pub fn Calibration.of(found: Export, history: read History?, target: Number) -> Calibration {
  // **Nothing lost.** It has the export's quantities and readings, in order, and no others.
  claim if succeeds { result.is_of(found, target) }

  // **Own history.** Each quantity gets the past values of its own kind, less this calibration's.
  claim if succeeds {
    every assessment in result.assessments {
      assessment.sample == sample_from(history, result.identity, assessment.measurement)
    }
  }

  // **No bad pass.** An instrument passes only if each quantity was read, and the station wrote no
  // reading that's out of tolerance. It fails exactly when the station did write one.
  claim if succeeds and result.verdict() == :passed {
    found.quantities.size > 0 and every exported in found.quantities {
      exported.readings.size > 0 and is_in_tolerance(exported)
    }
  }

  claim if succeeds {
    (result.verdict() == :failed)
      == any exported in found.quantities { not is_in_tolerance(exported) }
  }

  // **No lost reading.** If the station states a count, exactly that many readings are assessed.
  claim if succeeds and found.reading_count is some(stated) {
    spells(stated, result.assessments.sum(assessment => assessment.measurement.readings.size))
  }

  // **No needless refusal.** It fails only for a blank identity, a wrong count or a bad number.
  claim succeeds == is_sound(found)

  Record { identity, measurements } = Record.of(found)
  var assessments = List<Assessment>()
  for done, measurement in take measurements {
    invariant assessments.size == done
    invariant every at in 0..done {
      assessments[at].target == target
        and matches(assessments[at].measurement, found.quantities[at])
        and assessments[at].sample == sample_from(history, identity, assessments[at].measurement)
    }

    sample = sample_from(history, identity, measurement)
    assessments.push(Assessment.new(measurement, sample, target))
  }

  prove every at in 0..assessments.size {
    (assessments[at].verdict() != :failed) == is_in_tolerance(found.quantities[at])
  } by {
    fails_out_of_tolerance(assessments[at], found.quantities[at])
  }

  Calibration { identity, assessments }
}

pub fn sample_from(
  history: read History?,
  identity: Identity,
  measurement: Measurement,
) -> Sample? {
  claim (result is none) == (history is none)
  claim if history is some(past) and result is some(sample) {
    past.has_others_in(sample, Kind.of(identity, measurement), identity)
  }

  history?.sample_for(identity, Kind.of(identity, measurement))
}

proof fn fails_out_of_tolerance(assessment: Assessment, exported: ExportedQuantity) {
  require matches(assessment.measurement, exported)
  claim (assessment.verdict() != :failed) == is_in_tolerance(exported)

  readings = assessment.measurement.readings
  prove every at in 0..readings.size {
    Number.read(exported.readings[at].text) == some(readings[at].number)
  }
}

pub fn Calibration.verdict(self) -> Verdict { assessment.instrument_verdict(@assessments) }
