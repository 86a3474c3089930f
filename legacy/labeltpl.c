#include "labeltpl.h"

#include <limits.h>
#include <stdlib.h>
#include <string.h>

static int is_field(int op) { return op == 'T' || op == 'C' || op == 'E'; }

static int is_control(int c) { return c < 0x20 || c == 0x7f; }

static int value_count(int op) {
  switch (op) {
  case 'L': return 3;
  case 'M': case 'J': return 2;
  case 'R': case 'S': case 'W': case 'H': return 1;
  default: return 0;
  }
}

/* Saving */

static int can_save(const struct lt_command *command) {
  size_t i;
  if (!is_field(command->op)) return 1;
  for (i = 0; i < command->content_size; i++)
    if (is_control(command->content[i])) return 0;
  return 1;
}

static void save_command(FILE *file, const struct lt_command *command) {
  size_t i;
  int n;

  putc(command->op, file);
  if (command->op == 'U' || command->op == 'A') putc(command->option, file);
  for (n = 0; n < value_count(command->op); n++)
    fprintf(file, n ? ",%d" : "%d", command->values[n]);
  if (is_field(command->op)) {
    putc('"', file);
    for (i = 0; i < command->content_size; i++) {
      if (command->content[i] == '"') putc('"', file);
      putc(command->content[i], file);
    }
    putc('"', file);
  }
}

enum lt_status lt_save(FILE *file, const struct lt_command *commands, size_t count) {
  size_t i;

  for (i = 0; i < count; i++)
    if (!can_save(&commands[i])) return LT_BAD_CONTENT;
  for (i = 0; i < count; i++) {
    int ends_line = commands[i].op == 'L' || is_field(commands[i].op) || i + 1 == count;
    save_command(file, &commands[i]);
    putc(ends_line ? '\n' : ' ', file);
  }
  return fflush(file) != 0 || ferror(file) ? LT_WRITE_FAILED : LT_OK;
}

/* Reading */

struct reader {
  const unsigned char *at, *end;
  long line;
  long dpi; /* 0 until L has been read */
  long x, y, line_x, line_y;
  int unit, align, rotation, type_size, bar_width, bar_height;
  size_t box_room;
};

static int peek(const struct reader *r) { return r->at < r->end ? *r->at : EOF; }

static int eat(struct reader *r, int c) {
  if (peek(r) != c) return 0;
  r->at++;
  return 1;
}

static int is_one_of(int c, const char *letters) { return c > 0 && strchr(letters, c); }

static int within(long n, long low, long high) { return low <= n && n <= high; }

static void skip_blanks(struct reader *r) {
  for (;;) {
    if (eat(r, '\n')) r->line++;
    else if (eat(r, ';')) while (peek(r) != '\n' && peek(r) != EOF) r->at++;
    else if (is_one_of(peek(r), " \t\r")) r->at++;
    else return;
  }
}

static int read_number(struct reader *r, int *n) {
  int sign = eat(r, '-') ? -1 : 1, digits = 0;
  for (*n = 0; within(peek(r), '0', '9'); r->at++) {
    if (++digits > 4) return 0;
    *n = *n * 10 + (*r->at - '0');
  }
  *n *= sign;
  return digits > 0;
}

static int has_good_values(const struct lt_command *c) {
  const int *v = c->values;
  switch (c->op) {
  case 'L': return within(v[0], 100, 600) && v[1] >= 10 && v[2] >= 10;
  case 'U': return is_one_of(c->option, "dmi");
  case 'A': return is_one_of(c->option, "lcr");
  case 'R': return within(v[0], 0, 270) && v[0] % 90 == 0;
  case 'S': return within(v[0], 4, 144);
  case 'W': return within(v[0], 1, 10);
  case 'H': return v[0] >= 1;
  default: return 1;
  }
}

/* The content is left pointing into the source, with its quotes still doubled. */
static enum lt_status read_content(struct reader *r, struct lt_command *c) {
  if (!eat(r, '"')) return LT_BAD_CONTENT;
  c->content = r->at;
  for (;;) {
    if (peek(r) == EOF || is_control(peek(r))) return LT_BAD_CONTENT;
    if (*r->at++ == '"' && !eat(r, '"')) break;
  }
  c->content_size = (size_t)(r->at - 1 - c->content);
  return LT_OK;
}

static enum lt_status read_command(struct reader *r, struct lt_command *c) {
  int n;

  memset(c, 0, sizeof *c);
  if (!is_one_of(peek(r), "LUMJNRSAWHTCE")) return LT_UNKNOWN_COMMAND;
  c->op = (char)*r->at++;
  if (is_field(c->op)) return read_content(r, c);
  if ((c->op == 'U' || c->op == 'A') && peek(r) != EOF) c->option = (char)*r->at++;
  for (n = 0; n < value_count(c->op); n++)
    if ((n > 0 && !eat(r, ',')) || !read_number(r, &c->values[n])) return LT_BAD_VALUE;
  return has_good_values(c) ? LT_OK : LT_BAD_VALUE;
}

static long to_dots(const struct reader *r, long length) {
  long per_inch = r->unit == 'm' ? 254 : 100, dots;
  if (r->unit == 'd') return length;
  dots = (labs(length) * r->dpi + per_inch / 2) / per_inch;
  return length < 0 ? -dots : dots;
}

static void step(struct reader *r, long along, long down) {
  static const int cosine[] = {1, 0, -1, 0}, sine[] = {0, 1, 0, -1};
  int turn = r->rotation / 90;
  r->x += along * cosine[turn] - down * sine[turn];
  r->y += along * sine[turn] + down * cosine[turn];
}

static enum lt_status add_box(struct reader *r, const struct lt_command *c, struct lt_template *t) {
  struct lt_box *box;
  size_t i;

  if (t->box_count == r->box_room) {
    r->box_room = r->box_room * 2 + 8;
    if (!(box = realloc(t->boxes, r->box_room * sizeof *box))) return LT_NO_MEMORY;
    t->boxes = box;
  }
  box = &t->boxes[t->box_count];
  if (!(box->content = malloc(c->content_size + 1))) return LT_NO_MEMORY;
  t->box_count++;
  box->content_size = 0;
  for (i = 0; i < c->content_size; i += c->content[i] == '"' ? 2 : 1)
    box->content[box->content_size++] = c->content[i];
  box->kind = c->op;
  box->align = (char)r->align;
  box->x = (short)r->x;
  box->y = (short)r->y;
  box->rotation = (short)r->rotation;
  box->height = (short)(c->op == 'T' ? r->type_size : r->bar_height);
  box->bar_width = (short)r->bar_width;
  box->line = r->line;
  return LT_OK;
}

static enum lt_status obey(struct reader *r, const struct lt_command *c, struct lt_template *t) {
  const int *v = c->values;

  if (!r->dpi && c->op != 'L') return LT_NO_LABEL;
  switch (c->op) {
  case 'L':
    if (r->dpi) return LT_SECOND_LABEL;
    r->dpi = v[0];
    r->unit = 'm';
    r->align = 'l';
    r->type_size = (int)(10 * r->dpi / 72);
    r->bar_width = 2;
    r->bar_height = (int)to_dots(r, 100);
    t->width = (short)to_dots(r, v[1]);
    t->height = (short)to_dots(r, v[2]);
    break;
  case 'U': r->unit = c->option; break;
  case 'M':
    r->line_x = r->x = to_dots(r, v[0]);
    r->line_y = r->y = to_dots(r, v[1]);
    break;
  case 'J': step(r, to_dots(r, v[0]), to_dots(r, v[1])); break;
  case 'N':
    r->x = r->line_x;
    r->y = r->line_y;
    step(r, 0, r->type_size + r->type_size / 5);
    r->line_x = r->x;
    r->line_y = r->y;
    break;
  case 'R': r->rotation = v[0]; break;
  case 'S': r->type_size = (int)(v[0] * r->dpi / 72); break;
  case 'A': r->align = c->option; break;
  case 'W': r->bar_width = v[0]; break;
  case 'H':
    if (!within(to_dots(r, v[0]), 1, SHRT_MAX)) return LT_BAD_VALUE;
    r->bar_height = (int)to_dots(r, v[0]);
    break;
  default: return add_box(r, c, t);
  }
  if (!within(r->x, SHRT_MIN, SHRT_MAX) || !within(r->y, SHRT_MIN, SHRT_MAX))
    return LT_OUT_OF_REACH;
  return LT_OK;
}

enum lt_status lt_read(const unsigned char *source, size_t size, struct lt_template *out, long *line) {
  struct reader r;
  struct lt_command command;
  enum lt_status status = LT_OK;

  memset(&r, 0, sizeof r);
  memset(out, 0, sizeof *out);
  r.at = source;
  r.end = size ? source + size : source;
  r.line = 1;
  while (status == LT_OK) {
    skip_blanks(&r);
    if (peek(&r) == EOF) break;
    status = read_command(&r, &command);
    if (status == LT_OK) status = obey(&r, &command, out);
  }
  if (status == LT_OK && !r.dpi) status = LT_NO_LABEL;
  if (status != LT_OK) lt_free(out);
  *line = r.line;
  return status;
}

void lt_free(struct lt_template *tpl) {
  size_t i;
  for (i = 0; i < tpl->box_count; i++) free(tpl->boxes[i].content);
  free(tpl->boxes);
  memset(tpl, 0, sizeof *tpl);
}
