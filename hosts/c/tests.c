// Tests the library through its C interface.
#include <math.h>
#include <pthread.h>
#include <stdio.h>
#include <stdlib.h>
#include <string.h>
#include <time.h>
#include "cocoa.h"

#define EXPECT(condition)                                                    \
  do {                                                                       \
    if (!(condition)) {                                                      \
      fprintf(stderr, "%s:%d: failed: %s\n", __FILE__, __LINE__, #condition); \
      exit(1);                                                               \
    }                                                                        \
  } while (0)

enum { OK = cocoa_NothingOrProblem_ok };

static const char PAIRING[] =
    "form melt, alpha, pair holds 2\n"
    "freeze: melt -> alpha at (20 - T) * melt\n"
    "pairing: 2 alpha -> pair at alpha^2\n";

static bool says(cocoa_Text text, const char *expected) {
  return text.size == strlen(expected) && memcmp(text.data, expected, text.size) == 0;
}

static cocoa_SchemeOrRefusal try_compile(const char *text) {
  return cocoa_Scheme_compile((cocoa_Bytes){(const uint8_t *)text, strlen(text)});
}

static cocoa_Scheme compile(const char *text) {
  cocoa_SchemeOrRefusal compiled = try_compile(text);
  EXPECT(compiled.kind == cocoa_SchemeOrRefusal_ok);
  return compiled.ok;
}

// A scheme's text that's written a piece at a time. Compiling it closes and frees it.
typedef struct { FILE *out; char *text; size_t size; } Source;

static FILE *open_source(Source *source) {
  source->out = open_memstream(&source->text, &source->size);
  EXPECT(source->out);
  return source->out;
}

static cocoa_Scheme compile_source(Source *source) {
  EXPECT(!fclose(source->out));
  cocoa_Scheme scheme = compile(source->text);
  free(source->text);
  return scheme;
}

static cocoa_Scheme compile_within(int seconds, Source *source) {
  clock_t start = clock();
  cocoa_Scheme scheme = compile_source(source);
  EXPECT(clock() - start < seconds * CLOCKS_PER_SEC);
  return scheme;
}

static void test_forms_and_totals(const cocoa_Scheme *scheme) {
  cocoa_FormSlice forms = cocoa_Scheme_forms(scheme);
  EXPECT(forms.size == 3 && says(forms.data[2].name, "pair") && forms.data[2].fat == 2);

  cocoa_TransformationSlice transformations = cocoa_Scheme_transformations(scheme);
  EXPECT(transformations.size == 2 && transformations.data[1].consumed.data[0].count == 2);

  cocoa_TotalSlice totals = cocoa_Scheme_totals(scheme);
  EXPECT(totals.size == 1 && totals.data[0].weights.size == 3);
  EXPECT(memcmp(totals.data[0].weights.data, (int64_t[]){1, 1, 2}, 3 * sizeof(int64_t)) == 0);
}

static void test_refusals(void) {
  cocoa_SchemeOrRefusal leaky = try_compile("form a, b\nleak: 2 a -> b at 1");
  EXPECT(leaky.kind == cocoa_SchemeOrRefusal_failed);
  EXPECT(leaky.failed.reason == cocoa_Reason_destroys_fat && leaky.failed.line == 2);
  EXPECT(says(leaky.failed.message, "leak destroys fat: it consumes 2 and produces 1"));
  cocoa_drop_Refusal(&leaky.failed);

  cocoa_SchemeOrRefusal latin_1 = try_compile("form a # 20 \xb0");
  EXPECT(latin_1.kind == cocoa_SchemeOrRefusal_failed);
  EXPECT(latin_1.failed.reason == cocoa_Reason_malformed);
  cocoa_drop_Refusal(&latin_1.failed);
}

static cocoa_MutableF64Slice new_work(const cocoa_Scheme *scheme) {
  size_t size = cocoa_Scheme_work_size(scheme);
  double *data = malloc(size * sizeof(double));
  EXPECT(data);
  return (cocoa_MutableF64Slice){data, size};
}

static void test_rates(const cocoa_Scheme *scheme) {
  cocoa_MutableF64Slice work = new_work(scheme);
  double amounts[] = {4, 3, 0}, rates[2], net[3];
  cocoa_State state = {.temperature = 18, .amounts = {amounts, 3}};

  EXPECT(cocoa_Scheme_rates(scheme, &state, work, (cocoa_MutableF64Slice){rates, 2}).kind == OK);
  EXPECT(rates[0] == 8 && rates[1] == 9);
  EXPECT(cocoa_Scheme_net_rates(scheme, &state, work, (cocoa_MutableF64Slice){net, 3}).kind == OK);
  EXPECT(net[0] == -8 && net[1] == -10 && net[2] == 9);

  cocoa_IntOrNoneOrProblem dominant = cocoa_Scheme_dominant(scheme, &state, work);
  EXPECT(dominant.kind == cocoa_IntOrNoneOrProblem_ok);
  EXPECT(dominant.ok.is_some && dominant.ok.value == 1);

  amounts[1] = 1e200;
  cocoa_NothingOrProblem overflow =
      cocoa_Scheme_net_rates(scheme, &state, work, (cocoa_MutableF64Slice){net, 3});
  EXPECT(overflow.kind != OK && overflow.failed.kind == cocoa_Problem_rate_not_finite);
  EXPECT(overflow.failed.rate_not_finite == 1 && net[0] == -8);
  free(work.data);
}

static void test_derivatives(const cocoa_Scheme *scheme) {
  cocoa_MutableF64Slice work = new_work(scheme);
  double amounts[] = {4, 3, 0}, by_amount[9], by_temperature[3];
  cocoa_State state = {.temperature = 18, .amounts = {amounts, 3}};

  EXPECT(cocoa_Scheme_derivatives(scheme, &state, work, (cocoa_MutableF64Slice){by_amount, 9},
                                  (cocoa_MutableF64Slice){by_temperature, 3}).kind == OK);
  double expected[] = {-2, 2, 0, 0, -12, 6, 0, 0, 0};
  for (int i = 0; i < 9; i++) EXPECT(by_amount[i] == expected[i]);
  EXPECT(by_temperature[0] == 4 && by_temperature[1] == -4 && by_temperature[2] == 0);
  EXPECT(cocoa_Scheme_parameter_derivatives(scheme, &state, (cocoa_F64Slice){NULL, 0}, work,
                                            (cocoa_MutableF64Slice){NULL, 0}).kind == OK);

  cocoa_Partial partial = {.form = 2, .quantity = {.kind = cocoa_Quantity_temperature}};
  cocoa_BoolOrProblem is_zero = cocoa_Scheme_is_always_zero(scheme, &partial);
  EXPECT(is_zero.kind == cocoa_BoolOrProblem_ok && is_zero.ok);
  partial.quantity = (cocoa_Quantity){.kind = cocoa_Quantity_amount, .amount = 1};
  cocoa_TextOrProblem formula = cocoa_Scheme_derivative_formula(scheme, &partial);
  EXPECT(formula.kind == cocoa_TextOrProblem_ok && says(formula.ok, "2 * alpha"));
  cocoa_drop_Text(&formula.ok);

  partial.form = -1;
  is_zero = cocoa_Scheme_is_always_zero(scheme, &partial);
  EXPECT(is_zero.kind == cocoa_BoolOrProblem_failed);
  EXPECT(is_zero.failed.kind == cocoa_Problem_no_such_form);
  free(work.data);
}

static void *evaluate_repeatedly(void *scheme) {
  cocoa_MutableF64Slice work = new_work(scheme);
  for (int i = 0; i < 200000; i++) {
    double amounts[] = {i, 3, 0}, net[3];
    cocoa_State state = {.temperature = 18, .amounts = {amounts, 3}};
    EXPECT(cocoa_Scheme_net_rates(scheme, &state, work, (cocoa_MutableF64Slice){net, 3}).kind == OK);
    EXPECT(net[0] == -2.0 * i && net[1] == 2.0 * i - 18);
  }
  free(work.data);
  return NULL;
}

static void test_threads_share_a_scheme(cocoa_Scheme *scheme) {
  pthread_t threads[4];
  for (int i = 0; i < 4; i++) EXPECT(!pthread_create(&threads[i], NULL, evaluate_repeatedly, scheme));
  for (int i = 0; i < 4; i++) EXPECT(!pthread_join(threads[i], NULL));
}

static const char UNDERCOOLED[] =
    "form melt, alpha\n"
    "parameter k = 0.2, Tm = 23.3\n"
    "freeze: melt -> alpha at k * max(Tm - T, 0)^2 * melt\n";

// A solver may set a state's fields one at a time, or list them without their names.
_Static_assert(sizeof(cocoa_State) == sizeof(double) + sizeof(cocoa_F64Slice), "a state has two fields");

static void test_parameters(const cocoa_Scheme *scheme) {
  cocoa_ParameterSlice parameters = cocoa_Scheme_parameters(scheme);
  EXPECT(parameters.size == 2 && says(parameters.data[1].name, "Tm") && parameters.data[1].value == 23.3);

  cocoa_MutableF64Slice work = new_work(scheme);
  double amounts[] = {0.5, 0.5}, guess[] = {0.1, 25}, rate;
  cocoa_State state = {20, {amounts, 2}};
  cocoa_MutableF64Slice rates = {&rate, 1};
  cocoa_F64Slice values = {guess, 2}, no_values = {NULL, 0};
  EXPECT(cocoa_Scheme_rates(scheme, &state, work, rates).kind == OK && fabs(rate - 1.089) < 1e-12);
  EXPECT(cocoa_Scheme_rates_with(scheme, &state, values, work, rates).kind == OK && rate == 1.25);
  EXPECT(cocoa_Scheme_rates_with(scheme, &state, no_values, work, rates).kind == OK);
  EXPECT(fabs(rate - 1.089) < 1e-12);

  double slopes[4];
  cocoa_MutableF64Slice by_parameter = {slopes, 4};
  EXPECT(cocoa_Scheme_parameter_derivatives(scheme, &state, values, work, by_parameter).kind == OK);
  EXPECT(slopes[0] == -12.5 && slopes[1] == 12.5 && slopes[2] == -0.5 && slopes[3] == 0.5);
  free(work.data);
}

typedef struct { const cocoa_Scheme *scheme; double k; } Guess;

static void *guess_repeatedly(void *argument) {
  const Guess *guess = argument;
  cocoa_MutableF64Slice work = new_work(guess->scheme);
  double amounts[] = {1, 0}, rate;
  cocoa_State state = {.temperature = 20, .amounts = {amounts, 2}};
  cocoa_MutableF64Slice rates = {&rate, 1};
  for (double cold = 0; cold < 100000; cold++) {
    cocoa_F64Slice values = {(double[]){guess->k, 20 + cold}, 2};
    EXPECT(cocoa_Scheme_rates_with(guess->scheme, &state, values, work, rates).kind == OK);
    EXPECT(rate == guess->k * cold * cold);
    EXPECT(cocoa_Scheme_rates(guess->scheme, &state, work, rates).kind == OK && fabs(rate - 2.178) < 1e-12);
  }
  free(work.data);
  return NULL;
}

static void test_threads_use_different_values(const cocoa_Scheme *scheme) {
  pthread_t threads[4];
  Guess guesses[] = {{scheme, 1}, {scheme, 2}, {scheme, 3}, {scheme, 4}};
  for (int i = 0; i < 4; i++) EXPECT(!pthread_create(&threads[i], NULL, guess_repeatedly, &guesses[i]));
  for (int i = 0; i < 4; i++) EXPECT(!pthread_join(threads[i], NULL));
}

static void *compile_deep_formula(void *unused) {
  char text[8192] = "form a\nlet k = ";
  for (int i = 0; i < 1000; i++) strcat(text, "if(1 < ");

  cocoa_SchemeOrRefusal deep = try_compile(text);
  EXPECT(deep.kind == cocoa_SchemeOrRefusal_failed);
  EXPECT(says(deep.failed.message, "this formula nests more than 200 deep"));
  cocoa_drop_Refusal(&deep.failed);
  return unused;
}

static void test_deep_formula_on_a_small_stack(void) {
  pthread_attr_t attributes;
  pthread_t thread;
  EXPECT(!pthread_attr_init(&attributes) && !pthread_attr_setstacksize(&attributes, 512 << 10));
  EXPECT(!pthread_create(&thread, &attributes, compile_deep_formula, NULL));
  EXPECT(!pthread_join(thread, NULL) && !pthread_attr_destroy(&attributes));
}

// Clusters of each size from 1 to n, which grow and shrink by one molecule at a time.
static cocoa_Scheme compile_clusters(size_t n, const char *mark) {
  Source source;
  FILE *out = open_source(&source);
  for (size_t i = 1; i <= n; i++) fprintf(out, "form c%zu holds %zu %s\n", i, i, mark);
  for (size_t i = 1; i < n; i++) {
    fprintf(out, "grow%zu: c1 + c%zu -> c%zu at %zu^(2/3) * exp(-900 / T) * c1 * c%zu\n", i, i, i + 1, i, i);
    fprintf(out, "shrink%zu: c%zu -> c1 + c%zu at exp(-%zu / T) * c%zu\n", i, i + 1, i, i, i + 1);
  }
  return compile_source(&source);
}

static bool conserves_fat(const double *changes, size_t n) {
  double sum = 0, scale = 0;
  for (size_t i = 0; i < n; i++) {
    sum += (i + 1) * changes[i];
    scale += (i + 1) * fabs(changes[i]);
  }
  return scale > 0 && fabs(sum) <= 1e-12 * scale;
}

static void test_large_scheme(size_t n) {
  cocoa_Scheme scheme = compile_clusters(n, "");
  cocoa_TotalSlice totals = cocoa_Scheme_totals(&scheme);
  EXPECT(totals.size == 1);
  for (size_t i = 0; i < n; i++) EXPECT(totals.data[0].weights.data[i] == (int64_t)i + 1);

  cocoa_MutableF64Slice work = new_work(&scheme);
  double *amounts = malloc((n + 3) * n * sizeof(double));
  EXPECT(amounts);
  cocoa_MutableF64Slice net = {amounts + n, n}, by_temperature = {amounts + 2 * n, n},
                        by_amount = {amounts + 3 * n, n * n};
  for (size_t i = 0; i < n; i++) amounts[i] = 1.0 / (i + 1);

  cocoa_State state = {.temperature = 300, .amounts = {amounts, n}};
  EXPECT(cocoa_Scheme_net_rates(&scheme, &state, work, net).kind == OK);
  EXPECT(cocoa_Scheme_derivatives(&scheme, &state, work, by_amount, by_temperature).kind == OK);
  EXPECT(conserves_fat(net.data, n) && conserves_fat(by_temperature.data, n));
  for (size_t j = 0; j < n; j++) EXPECT(conserves_fat(by_amount.data + n * j, n));

  free(amounts);
  free(work.data);
  cocoa_drop_Scheme(&scheme);
}

// Returns the net rates, and then their derivatives by temperature and by the amounts.
static double *all_answers(const cocoa_Scheme *scheme, const cocoa_State *state) {
  size_t n = state->amounts.size;
  cocoa_MutableF64Slice work = new_work(scheme);
  double *answers = malloc((n + 2) * n * sizeof(double));
  EXPECT(answers);
  cocoa_MutableF64Slice net = {answers, n}, by_temperature = {answers + n, n},
                        by_amount = {answers + 2 * n, n * n};
  EXPECT(cocoa_Scheme_net_rates(scheme, state, work, net).kind == OK);
  EXPECT(cocoa_Scheme_derivatives(scheme, state, work, by_amount, by_temperature).kind == OK);
  free(work.data);
  return answers;
}

static void test_large_marked_scheme(size_t n) {
  cocoa_Scheme marked = compile_clusters(n, "runs out"), plain = compile_clusters(n, "");
  double *amounts = malloc(n * sizeof(double));
  EXPECT(amounts);
  for (size_t i = 0; i < n; i++) amounts[i] = 1.0 / (i + 1);

  cocoa_State state = {.temperature = 300, .amounts = {amounts, n}};
  double *answers = all_answers(&marked, &state), *expected = all_answers(&plain, &state);
  for (size_t i = 0; i < (n + 2) * n; i++) EXPECT(answers[i] == expected[i]);
  free(answers);
  free(expected);

  // The solver has overshot every third size, starting with the single molecules.
  for (size_t i = 0; i < n; i += 3) amounts[i] = -0.1;
  answers = all_answers(&marked, &state);
  expected = all_answers(&plain, &state);
  size_t lowered = 0;
  for (size_t i = 0; i < n; i += 3) {
    EXPECT(answers[i] >= 0);
    lowered += expected[i] < 0;
  }
  EXPECT(conserves_fat(answers, n));
  EXPECT(lowered > 0);

  free(answers);
  free(expected);
  free(amounts);
  cocoa_drop_Scheme(&marked);
  cocoa_drop_Scheme(&plain);
}

// Each step of a chain has a rate constant of its own, and they all share an exponent.
static void test_many_parameters(size_t n) {
  Source source;
  FILE *out = open_source(&source);
  fprintf(out, "form c0\nparameter order = 2\n");
  for (size_t i = 1; i < n; i++) {
    fprintf(out, "form c%zu\nparameter k%zu = %zu\n", i, i, i);
    fprintf(out, "step%zu: c%zu -> c%zu at k%zu * max(c%zu, 0)^order\n", i, i - 1, i, i, i - 1);
  }

  cocoa_Scheme scheme = compile_source(&source);
  cocoa_MutableF64Slice work = new_work(&scheme);
  double *amounts = malloc((n + 1) * n * sizeof(double));
  EXPECT(amounts);
  for (size_t i = 0; i < n; i++) amounts[i] = 0.5;

  cocoa_MutableF64Slice slopes = {amounts + n, n * n};
  cocoa_State state = {.temperature = 20, .amounts = {amounts, n}};
  EXPECT(cocoa_Scheme_parameter_derivatives(&scheme, &state, (cocoa_F64Slice){NULL, 0}, work, slopes).kind == OK);
  for (size_t j = 1; j < n; j++) {
    for (size_t i = 0; i < n; i++) {
      EXPECT(fabs(slopes.data[i + n * j] - 0.25 * ((i == j) - (i == j - 1))) < 1e-15);
    }
  }

  free(amounts);
  free(work.data);
  cocoa_drop_Scheme(&scheme);
}

// Compiling this would take many minutes if its cost grew with the square of the rate's length.
static void test_long_rate_with_a_switch(int terms) {
  Source source;
  FILE *out = open_source(&source);
  fprintf(out, "form a, b\nlong: a -> b at 1 / (1 + exp(50 * T))");
  for (int i = 0; i < terms; i++) fprintf(out, " + a * T");
  cocoa_Scheme scheme = compile_within(60, &source);

  cocoa_MutableF64Slice work = new_work(&scheme);
  double amounts[] = {1, 0}, by_amount[4], by_temperature[2];
  cocoa_State state = {.temperature = 45, .amounts = {amounts, 2}};
  EXPECT(cocoa_Scheme_derivatives(&scheme, &state, work, (cocoa_MutableF64Slice){by_amount, 4},
                                  (cocoa_MutableF64Slice){by_temperature, 2}).kind == OK);
  EXPECT(by_amount[1] == 45.0 * terms && by_temperature[1] == terms);

  free(work.data);
  cocoa_drop_Scheme(&scheme);
}

// A chain whose every rate uses one sum over its forms, the area. The definition is that of m, and
// in the term and the rate, each # stands for a form's size.
typedef struct { const char *definition, *term, *rate; } Chain;

static void print_for_size(FILE *out, const char *pattern, size_t size) {
  for (; *pattern; pattern++) {
    if (*pattern == '#') fprintf(out, "%zu", size);
    else fputc(*pattern, out);
  }
}

static cocoa_Scheme compile_chain_within(int seconds, Chain chain, size_t n) {
  Source source;
  FILE *out = open_source(&source);
  for (size_t i = 1; i <= n; i++) fprintf(out, "form c%zu holds %zu\n", i, i);
  fprintf(out, "%s\nlet area =", chain.definition);
  for (size_t i = 2; i <= n; i++) {
    fputs(i == 2 ? " " : " + ", out);
    print_for_size(out, chain.term, i);
  }
  for (size_t i = 1; i < n; i++) {
    fprintf(out, "\ng%zu: c1 + c%zu -> c%zu at ", i, i, i + 1);
    print_for_size(out, chain.rate, i);
  }
  return compile_within(seconds, &source);
}

static bool has_eight_digits(double number, double expected) {
  return fabs(number - expected) <= 2e-8 * fabs(expected);
}

static void test_chain_with_a_fitted_exponent(void) {
  enum { N = 300, SECONDS = 10 };
  Chain chain = {"parameter m = 2/3", "#^m * c#", "0.1 * c1 * c# / (1 + area)"};
  cocoa_Scheme scheme = compile_chain_within(SECONDS, chain, N);

  double amounts[N] = {0.1, 0.4}, by_m[N];
  cocoa_State state = {.temperature = 20, .amounts = {amounts, N}};
  double *answers = all_answers(&scheme, &state), *by_amount = answers + 2 * N;
  EXPECT(has_eight_digits(answers[2], 0.0024465424));
  EXPECT(has_eight_digits(by_amount[2 + N], 0.0037409811));
  EXPECT(has_eight_digits(by_amount[2 + N * (N - 1)], -0.067059402));

  cocoa_MutableF64Slice work = new_work(&scheme);
  EXPECT(cocoa_Scheme_parameter_derivatives(&scheme, &state, (cocoa_F64Slice){NULL, 0}, work,
                                            (cocoa_MutableF64Slice){by_m, N}).kind == OK);
  EXPECT(has_eight_digits(by_m[2], -0.00065859377));

  free(work.data);
  free(answers);
  cocoa_drop_Scheme(&scheme);
}

// Wherever the parameter stands, compiling mustn't go over the whole area for each rate and each
// amount, which would take 15 s or more. The answers are those with the number written in.
static void test_chains_that_share_a_sum(void) {
  enum { N = 150, SECONDS = 10 };
  const char *terms[] = {"#^m * c#", "# * max(c#, 0)^m"};
  const char *rates[] = {
      "c1 * c# / (1 + area)",
      "c1 * c# / (1 + area^m)",
      "c1 * c# * exp(-area / #)",
      "c1 * c# * sqrt(max(1 - area / #, 0))",
      "#^m * c1 * c# / (1 + area)",
      "c1 * if(c# > 0, c#^m, 0) / (1 + area)",
      "#^m * c1 * max(c#, 0)^m / (1 + area) / (1 + exp(T - 20))",
  };

  double amounts[N];
  for (size_t i = 0; i < N; i++) amounts[i] = i % 3 == 2 ? 0 : 1e-6 / (i + 1);
  cocoa_State state = {.temperature = 20, .amounts = {amounts, N}};
  for (size_t t = 0; t < sizeof terms / sizeof *terms; t++) {
    for (size_t r = 0; r < sizeof rates / sizeof *rates; r++) {
      cocoa_Scheme fitted = compile_chain_within(SECONDS, (Chain){"parameter m = 2/3", terms[t], rates[r]}, N);
      cocoa_Scheme written = compile_chain_within(SECONDS, (Chain){"let m = 2/3", terms[t], rates[r]}, N);
      double *answers = all_answers(&fitted, &state), *expected = all_answers(&written, &state);
      for (size_t i = 0; i < (N + 2) * N; i++) EXPECT(has_eight_digits(answers[i], expected[i]));

      free(answers);
      free(expected);
      cocoa_drop_Scheme(&fitted);
      cocoa_drop_Scheme(&written);
    }
  }
}

int main(void) {
  cocoa_Scheme scheme = compile(PAIRING);
  test_forms_and_totals(&scheme);
  test_refusals();
  test_rates(&scheme);
  test_derivatives(&scheme);
  test_threads_share_a_scheme(&scheme);
  test_deep_formula_on_a_small_stack();
  test_large_scheme(1000);
  test_large_marked_scheme(1000);
  test_many_parameters(1000);
  test_long_rate_with_a_switch(20000);
  test_chains_that_share_a_sum();
  test_chain_with_a_fitted_exponent();
  cocoa_drop_Scheme(&scheme);

  scheme = compile(UNDERCOOLED);
  test_parameters(&scheme);
  test_threads_use_different_values(&scheme);
  cocoa_drop_Scheme(&scheme);
  puts("The C tests passed.");
}
