// The calls for a solver that doesn't set any parameters.

part of cocoa

// This is `rates_with`, with the parameters' written values.
export fn Scheme.rates(self, state: State, edit work: [F64], edit rates: [F64]) fails Problem {
  spec inputs = @inputs(state, [])
  claim if succeeds { rates.all(rate => rate.is_finite()) } else { identical(rates, old rates) }
  claim if succeeds { identical(rates, @kinetics.rates_in(inputs)) }
  claim if succeeds { @are_rates(rates, inputs) }
  claim if work.size >= @work_size() and rates.size == @transformations().size {
    succeeds == @kinetics.is_defined_in(inputs)
  }

  claim never panics
  claim never allocates

  @rates_with(state, [], edit work, edit rates)
}

// This is `net_rates_with`, with the parameters' written values.
export fn Scheme.net_rates(self, state: State, edit work: [F64], edit net_rates: [F64])
    fails Problem {
  spec inputs = @inputs(state, [])
  claim if succeeds {
    net_rates.all(rate => rate.is_finite())
  } else {
    identical(net_rates, old net_rates)
  }

  claim if succeeds {
    every form, rate in net_rates {
      rate == net_rate_of(@transformations(), @kinetics.rates_in(inputs), form)
    }
  }

  claim if succeeds {
    every form in @marked { @is_spared(form, net_rates, inputs) }
  }

  claim if work.size >= @work_size() and net_rates.size == @forms().size {
    succeeds
      == (@kinetics.is_defined_in(inputs) and every form in 0..@forms().size {
        net_rate_of(@transformations(), @kinetics.rates_in(inputs), form).is_finite()
      })
  }

  claim never panics
  claim never allocates

  @net_rates_with(state, [], edit work, edit net_rates)
}

// This is `derivatives_with`, with the parameters' written values.
export fn Scheme.derivatives(
  self,
  state: State,
  edit work: [F64],
  edit by_amount: [F64],
  edit by_temperature: [F64],
) fails Problem {
  spec inputs = @inputs(state, [])
  claim if succeeds {
    by_amount.all(slope => slope.is_finite()) and by_temperature.all(slope => slope.is_finite())
  } else {
    identical(by_amount, old by_amount) and identical(by_temperature, old by_temperature)
  }

  spec n = @forms().size
  spec has_sizes = by_amount.size == n * n and by_temperature.size == n
  claim if work.size >= @work_size() {
    succeeds
      == (has_sizes
        and @kinetics.is_defined_in(inputs)
        and @by_state.for_solver.are_finite_in(inputs))
  }

  claim if succeeds { has_sizes }
  claim if succeeds {
    every i in 0..n {
      @is_entry(by_temperature[i], Partial { form: i, quantity: :temperature }, inputs)
        and every j in 0..n {
          @is_entry(by_amount[i + n * j], Partial { form: i, quantity: :amount(j) }, inputs)
        }
    }
  }

  claim never panics
  claim never allocates

  @derivatives_with(state, [], edit work, edit by_amount, edit by_temperature)
}

// This is `dominant_with`, with the parameters' written values.
export fn Scheme.dominant(self, state: State, edit work: [F64]) -> Size? fails Problem {
  spec inputs = @inputs(state, [])
  claim if succeeds { @kinetics.is_dominant(result, inputs) }
  claim if work.size >= @work_size() {
    succeeds
      == (@kinetics.is_defined_in(inputs)
        and every at in 0..@transformations().size { @kinetics.flow(at, inputs).is_finite() })
  }

  claim never panics
  claim never allocates

  @dominant_with(state, [], edit work)
}
