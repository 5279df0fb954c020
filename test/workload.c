// Builds whose processor time is known in advance, however busy the machine is.
#include <fcntl.h>
#include <pthread.h>
#include <signal.h>
#include <stdint.h>
#include <stdlib.h>
#include <string.h>
#include <sys/prctl.h>
#include <sys/syscall.h>
#include <sys/wait.h>
#include <time.h>
#include <unistd.h>

static void burn(int ms) {
  struct timespec used;
  do clock_gettime(CLOCK_PROCESS_CPUTIME_ID, &used);
  while (used.tv_sec * 1000 + used.tv_nsec / 1000000 < ms);
}

// Forks, and returns true in the child.
static int child(const char *name) {
  pid_t pid = fork();
  if (pid < 0) abort();
  if (pid == 0) prctl(PR_SET_NAME, name);
  return pid == 0;
}

static void wait_for_all(void) { while (wait(NULL) > 0) {} }

// Gives the sampler time to read a process's final times.
static void linger(void) { usleep(300000); }

static void helpers(int count, int ms) {
  for (int i = 0; i < count; i++) {
    if (child("helper")) { burn(ms); _exit(0); }
    wait_for_all();
  }
}

// A compiler that's seen throughout, beside a script that spends a second on tiny helpers.
static void mixed(void) {
  if (child("compiler")) { burn(1000); linger(); _exit(0); }
  if (child("script")) { helpers(500, 2); linger(); _exit(0); }
}

// A script runs tiny helpers, and then turns into its last command, as bash -c does.
static void handing_over(void) {
  prctl(PR_SET_NAME, "script");
  helpers(300, 2);
  linger();
  execlp("sleep", "sleep", "0.3", NULL);
  abort();
}

static void *compile(void *unused) {
  if (child("compiler")) { burn(500); linger(); _exit(0); }
  wait_for_all();
  return unused;
}

// A build tool's second thread starts a compiler, which is on that thread's list of children alone.
static void threaded(int first_thread_ends) {
  pthread_t worker;
  if (pthread_create(&worker, NULL, compile, NULL)) abort();
  if (first_thread_ends) pthread_exit(NULL);
  pthread_join(worker, NULL);
}

// Chains of processes that work, and then all exit in a rush.
static void chains(void) {
  for (int round = 0; round < 10; round++) {
    for (int chain = 0; chain < 3; chain++) {
      if (!child("link")) continue;
      for (int depth = 0; depth < 3 && child("link"); depth++) {}
      burn(25);
      wait_for_all();
      _exit(0);
    }
    wait_for_all();
  }
}

// Scripts whose helpers exit at once.
static void churn(void) {
  for (int script = 0; script < 3; script++) {
    if (child("script")) { helpers(5000, 0); _exit(0); }
  }
}

// The kernel throws away the time of this process's child.
static void discarding(void) {
  signal(SIGCHLD, SIG_IGN);
  if (child("forgotten")) { burn(500); linger(); _exit(0); }
}

// An orphan's time skips a generation, and goes to the process that adopted it.
static void adopting(void) {
  prctl(PR_SET_CHILD_SUBREAPER, 1);
  if (!child("middle")) return;
  if (child("parent")) {
    if (child("orphan")) { burn(500); linger(); _exit(0); }
    usleep(100000);
    _exit(0);
  }
  wait_for_all();
  sleep(1);
  _exit(0);
}

// An orphan works and ends while the command is still running.
static void orphaning(void) {
  int ends[2];
  char byte;
  if (pipe(ends)) abort();
  if (child("parent")) {
    if (child("orphan")) burn(500);
    _exit(0);
  }
  close(ends[1]);
  if (read(ends[0], &byte, 1)) abort();
  linger();
}

// A daemon that starts in the usual way, and works after the command has exited.
static void daemonizing(void) {
  if (child("launcher")) {
    if (child("leader")) {
      setsid();
      if (child("daemon")) { sleep(2); burn(300); close(creat("finished", 0644)); }
      else usleep(50000);
    }
    _exit(0);
  }
  linger();
}

// Asks the kernel for a number, which takes privileges. These are the fields of clone_args.
static int start_second_as(pid_t wanted) {
#ifdef SYS_clone3
  struct {
    uint64_t flags, pidfd, child_tid, parent_tid, exit_signal, stack, stack_size, tls;
    uint64_t set_tid, set_tid_size;
  } arguments = {.exit_signal = SIGCHLD, .set_tid = (uintptr_t)&wanted, .set_tid_size = 1};
  pid_t pid = syscall(SYS_clone3, &arguments, sizeof arguments);
  if (pid == 0) { execl("./second", "second", "second", NULL); _exit(1); }
  return pid == wanted;
#else
  return 0;
#endif
}

// Uses up numbers until one comes around. Someone else may take it, so this goes around a few times.
static int cycle_to_second_as(pid_t wanted) {
  pid_t pid = 0;
  for (int tries = 0; tries < 200000 && pid != wanted; tries++) {
    wait_for_all();
    if ((pid = vfork()) != 0) continue;
    if (getpid() == wanted) execl("./second", "second", "second", NULL);
    _exit(0);
  }

  return pid == wanted;
}

// Two processes get the same number between two samples, which the accountant is paused for.
static void reusing(int (*start_second)(pid_t)) {
  if (child("first")) { burn(300); linger(); _exit(0); }
  siginfo_t first;
  waitid(P_ALL, 0, &first, WEXITED | WNOWAIT);
  kill(getppid(), SIGSTOP);
  wait_for_all();
  int is_started = start_second(first.si_pid);
  kill(getppid(), SIGCONT);
  if (!is_started) exit(3);
}

// Thousands of processes are alive at once, and exit steadily while they're being sampled.
static void crowd(void) {
  for (int i = 0; i < 2000; i++) {
    if (child("sleeper")) { usleep(2000000 + 500 * i); _exit(0); }
  }
}

int main(int count, char **words) {
  if (count != 2) return 2;
  else if (!strcmp(words[1], "mixed")) mixed();
  else if (!strcmp(words[1], "handing_over")) handing_over();
  else if (!strcmp(words[1], "threaded")) threaded(0);
  else if (!strcmp(words[1], "leaderless")) threaded(1);
  else if (!strcmp(words[1], "chains")) chains();
  else if (!strcmp(words[1], "churn")) churn();
  else if (!strcmp(words[1], "discarding")) discarding();
  else if (!strcmp(words[1], "adopting")) adopting();
  else if (!strcmp(words[1], "orphaning")) orphaning();
  else if (!strcmp(words[1], "daemonizing")) daemonizing();
  else if (!strcmp(words[1], "choosing")) reusing(start_second_as);
  else if (!strcmp(words[1], "cycling")) reusing(cycle_to_second_as);
  else if (!strcmp(words[1], "crowd")) crowd();
  else if (!strcmp(words[1], "second")) { burn(600); linger(); }
  else return 2;
  wait_for_all();
  return 0;
}
